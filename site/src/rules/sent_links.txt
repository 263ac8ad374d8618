solo-2100_trpnmkkkjjklnpqqponlkihfe-2000~kmoqsttttttsrqponmlkkjjii-1900_gijlmoponnmlkjihgfefgijkl-1100_kmoqsqomkmoqsqomkmoqsqomk-2000_kmoqsttttttsrqponmlkkjjii-1000_gikmonlkilnqsqpnlortwusqo
The Solo | 1 7 0 glum 2100:trpnmkkkjjklnpqqponlkihfe, sore []
2100:trpnmkkkjjklnpqqponlkihfe copies sympathy | 1 5 2 glum 2000:qpnmljijkmnoponmlkjihhgfe, sore []
2000:kmoqsttttttsrqponmlkkjjii lingers plea, cuts in | 2 4 3 glum 1900:gijlmoponnmlkjihgfefgijkl, sore []
1900:gijlmoponnmlkjihgfefgijkl copies sympathy | 2 2 5 thawing 1600:hijlmnooopppponmkjijkmnop, sore []
1100:kmoqsqomkmoqsqomkmoqsqomk wiggles joke | 1 2 8 fond 2100:sqomljjjiijkmopponmkjhged, throws back 1, sore [1]
2000:kmoqsttttttsrqponmlkkjjii lingers plea, mends 1 | 1 1 11 fond 1400:utrqonpqrssrpnmmnoqrqonlk, sore []
1000:gikmonlkilnqsqpnlortwusqo wiggles joke | 0 1 12 fond 1600:rqpomlkmnpqsttuuuvvusrqon, sore []
duet
music 3034731795

dishes-900_hhhhhhhhhiiiijjkllmnprsuv-1808_wvvutssrqqpoonmllkjjihggf-1100_kkkjjjjjjjjjkkkklmmnoprst-2883_hkmpruwtqnjgdeefgghknqsvy-2299_sqomkigjlortwwvvvuusqpnlj-1700_ponmkjijlmnpqqqrrrrqpomlk-1100_kmoqsqomkmoqsqomkmoqsqomk-1300~vtrprsurpmopromjlmoljgijl-1000_gikmonlkilnqsqpnlortwusqo-1557_xvusqpnlkigfdeffghiijkllm
The Dishes | 4 2 0 cross 1600:hjmoqsssrrqomkihhiiikmort, sore []
900:hhhhhhhhhiiiijjkllmnprsuv rises question | 1 3 1 glum 2000:qpnmljijkmnoponmlkjihhgfe, sore []
1808:wvvutssrqqpoonmllkjjihggf lingers plea | 1 2 2 glum 1900:gijlmoponnmlkjihgfefgijkl, sore []
1100:kkkjjjjjjjjjkkkklmmnoprst rises question | 1 3 2 glum 2100:ooonnnlkihhiklmmlkjihgfed, sore []
2883:hkmpruwtqnjgdeefgghknqsvy rises question, stale | 1 4 2 glum 900:eeeeeeeeeffffgghiijkmoprs, throws back 1, sore [1]
2299:sqomkigjlortwwvvvuusqpnlj lingers plea, mends 1 | 1 3 4 thawing 1700:ponmkjijlmnpqqqrrrrqpomlk, sore []
1700:ponmkjijlmnpqqqrrrrqpomlk copies sympathy | 1 1 6 thawing 1600:hijlmnooopppponmkjijkmnop, sore []
1100:kmoqsqomkmoqsqomkmoqsqomk wiggles joke | 0 1 9 fond 1500:kmnpqstsrqonmnoppqrsstuuv, sore []
1300:vtrprsurpmopromjlmoljgijl wiggles joke, cuts in, stale | 0 1 10 fond 1400:utrqonpqrssrpnmmnoqrqonlk, sore []
1000:gikmonlkilnqsqpnlortwusqo wiggles joke, stale | 0 1 11 fond 1600:rqpomlkmnpqsttuuuvvusrqon, sore []
1557:xvusqpnlkigfdeffghiijkllm rises question | 0 1 12 fond 1500:kmnpqstsrqonmnoppqrsstuuv, sore []
duet
music 3516864914

dishes-1600_hjmoqsssrrqomkihhiiikmort-1300_srponlkmnpqsttttsssqonljh-400~xwvutssrqponmmmllllkkkkjj
The Dishes | 4 2 0 cross 1600:hjmoqsssrrqomkihhiiikmort, sore []
1600:hjmoqsssrrqomkihhiiikmort copies mockery | 7 2 0 cross 1300:srponlkmnpqsttttsssqonljh, sore [1]
1300:srponlkmnpqsttttsssqonljh copies mockery, stale | 10 2 0 furious 1600:mortvxxxwwvtrpnmmnnnprtwy, throws back 1, sore [1 2]
400:xwvutssrqponmmmllllkkkkjj snaps protest, cuts in | 12 2 0 furious 1000:wwwwvvvtrpnljlortwywuspnl, sore [1 2 3]
slam
music 1273804888

dishes-3003_ssstttttuuuuvvvvvwwwwwxxx-3797~stuvwxyvrolhegjmortuuvwwx-2100_vutrqpppooooooonmkjhhhggg-1100~kmoqsqomkmoqsqomkmoqsqomk-2018_gfedglruqmiiklliebaaadjpv-1392_ghjklnomkjhfddddcccfhknps-1100_kmoqsqomkmoqsqomkmoqsqomk
The Dishes | 4 2 0 cross 1600:hjmoqsssrrqomkihhiiikmort, sore []
3003:ssstttttuuuuvvvvvwwwwwxxx rises question | 1 3 1 glum 2000:qpnmljijkmnoponmlkjihhgfe, sore []
3797:stuvwxyvrolhegjmortuuvwwx rises question, cuts in, stale | 2 4 1 glum 1900:gijlmoponnmlkjihgfefgijkl, sore []
2100:vutrqpppooooooonmkjhhhggg lingers plea | 2 3 2 glum 2100:ooonnnlkihhiklmmlkjihgfed, sore []
1100:kmoqsqomkmoqsqomkmoqsqomk wiggles joke, cuts in | 3 6 1 glum 3003:pppqqqqqrrrrssssstttttuuu, throws back 1, sore [1 4]
2018:gfedglruqmiiklliebaaadjpv wiggles joke, stale | 3 9 0 wounded 2300:lllkkkjhgffghikjhgeccbbaa, sore [1 4 5]
1392:ghjklnomkjhfddddcccfhknps rises question | 3 10 0 wounded 3003:nnnoooooppppqqqqqrrrrrsss, throws back 1, sore [1 4 5]
1100:kmoqsqomkmoqsqomkmoqsqomk wiggles joke | 3 12 0 wounded 2400:pnljigijklmkjihgfedcccbbb, sore [1 4 5 7]
sulk
music 866446754

dishes-1100~kmoqsqomkmoqsqomkmoqsqomk-1480_cccdddgiknomlkjihggfffeee-300_qqrrrrssstttuuuuvvvwwwwxx-3296~opqqrsttuvwwxwwvuttsrqqpo-1000_onmlkjiiiihhhiijkklnprsuw-400~xwvutssrqponmmmllllkkkkjj-2404_kjihhgfeddeeeeffffeeeddcc-1000_onmlkjiiiihhhiijkklnprsuw-1100_kkkjjjjjjjjjkkkklmmnoprst-450~wwwwvvvvvvuuutsrponmlkihg-600_lnoqrtuwxxwwvvuutrqomkjhf-2015_tttttttssssssrrqqpponnmml
The Dishes | 4 2 0 cross 1600:hjmoqsssrrqomkihhiiikmort, sore []
1100:kmoqsqomkmoqsqomkmoqsqomk wiggles joke, cuts in | 7 3 0 cross 1300:srponlkmnpqsttttsssqonljh, sore [1]
1480:cccdddgiknomlkjihggfffeee lingers plea | 6 3 1 cross 1100:moqsusqomoqsusqomoqsusqom, throws back 1, sore [1]
300:qqrrrrssstttuuuuvvvwwwwxx rises question | 3 4 2 glum 2100:ooonnnlkihhiklmmlkjihgfed, sore [1]
3296:opqqrsttuvwwxwwvuttsrqqpo lingers plea, cuts in | 4 3 3 cross 1100:moqsusqomoqsusqomoqsusqom, throws back 1, sore [1]
1000:onmlkjiiiihhhiijkklnprsuw rises question | 1 4 4 glum 1900:gijlmoponnmlkjihgfefgijkl, sore [1]
400:xwvutssrqponmmmllllkkkkjj snaps protest, cuts in | 3 6 3 glum 1100:hjlnpnljhjlnpnljhjlnpnljh, throws back 1, sore [1 6]
2404:kjihhgfeddeeeeffffeeeddcc lingers plea, mends 1 | 3 5 5 glum 2000:qpnmljijkmnoponmlkjihhgfe, sore [6]
1000:onmlkjiiiihhhiijkklnprsuw rises question | 3 6 5 glum 400:utsrqpponmlkjjjiiiihhhhgg, throws back 6, sore [6]
1100:kkkjjjjjjjjjkkkklmmnoprst rises question, stale | 3 7 5 glum 2100:ooonnnlkihhiklmmlkjihgfed, sore [6]
450:wwwwvvvvvvuuutsrponmlkihg snaps protest, cuts in | 5 9 4 wounded 400:srqponnmlkjihhhggggffffee, throws back 6, sore [6 10]
600:lnoqrtuwxxwwvvuutrqomkjhf snaps protest, stale | 6 11 3 wounded 2300:lllkkkjhgffghikjhgeccbbaa, sore [6 10 11]
2015:tttttttssssssrrqqpponnmml lingers plea | 6 10 4 wounded 2200:egikmonlkjhgfedcccccdefgh, sore [6 10 11]
sulk
music 866446754

solo-1100_kmoqsqomkmoqsqomkmoqsqomk-2400_pnljigijklmkjihgfedcccbbb-1100_fhjlnljhfhjlnljhfhjlnljhf-3661~kjhggghigedccccddejouwspm-2000~kmoqsttttttsrqponmlkkjjii-3798~oprsqmhdefgfeccegjlnpqqrr-1800_tttttttssrrqpnmmlkjiiihhh-1000~onmlkjiiiihhhiijkklnprsuw-1400~utrqonpqrssrpnmmnoqrqonlk-2595_srrqprtvxrmgadfiklmmnoqrs
The Solo | 1 7 0 glum 2100:trpnmkkkjjklnpqqponlkihfe, sore []
1100:kmoqsqomkmoqsqomkmoqsqomk wiggles joke | 1 10 0 wounded 2400:pnljigijklmkjihgfedcccbbb, sore [1]
2400:pnljigijklmkjihgfedcccbbb copies sympathy | 1 8 2 wounded 1100:fhjlnljhfhjlnljhfhjlnljhf, throws back 1, sore [1]
1100:fhjlnljhfhjlnljhfhjlnljhf copies sympathy, stale, mends 1 | 1 6 4 glum 2100:ooonnnlkihhiklmmlkjihgfed, sore []
3661:kjhggghigedccccddejouwspm lingers plea, cuts in | 2 5 5 glum 2000:qpnmljijkmnoponmlkjihhgfe, sore []
2000:kmoqsttttttsrqponmlkkjjii lingers plea, cuts in, stale | 3 4 5 thawing 1700:ponmkjijlmnpqqqrrrrqpomlk, sore []
3798:oprsqmhdefgfeccegjlnpqqrr wails plea, cuts in, stale | 4 3 6 thawing 1600:hijlmnooopppponmkjijkmnop, sore []
1800:tttttttssrrqpnmmlkjiiihhh lingers plea, stale | 4 2 7 thawing 1600:ijlmnpqponlkjjjkkkklmopqr, sore []
1000:onmlkjiiiihhhiijkklnprsuw rises question, cuts in | 4 2 8 fond 1400:utrqonpqrssrpnmmnoqrqonlk, sore []
1400:utrqonpqrssrpnmmnoqrqonlk copies sympathy, cuts in | 5 0 10 fond 1600:rqpomlkmnpqsttuuuvvusrqon, sore []
2595:srrqprtvxrmgadfiklmmnoqrs wails plea | 5 0 12 fond 1500:kmnpqstsrqonmnoppqrsstuuv, sore []
duet
music 471643486

solo-3390_xwutsqpomlkihhhhggggggfff-2000_qpnmljijkmnoponmlkjihhgfe-1959_jklmnooonnnopqrrqponnnmmm-450~wwwwvvvvvvuuutsrponmlkihg-1300_vtrprsurpmopromjlmoljgijl-901~imqtxxyyyxwutqolihgedfhjl-900~hhhhhhhhhiiiijjkllmnprsuv-600_lnoqrtuwxxwwvvuutrqomkjhf-3435_wurpmkhfcfhknpsuxuspmjheb-1100_kmoqsqomkmoqsqomkmoqsqomk
The Solo | 1 7 0 glum 2100:trpnmkkkjjklnpqqponlkihfe, sore []
3390:xwutsqpomlkihhhhggggggfff lingers plea | 1 6 1 glum 2000:qpnmljijkmnoponmlkjihhgfe, sore []
2000:qpnmljijkmnoponmlkjihhgfe copies sympathy | 1 4 3 glum 1900:gijlmoponnmlkjihgfefgijkl, sore []
1959:jklmnooonnnopqrrqponnnmmm lingers plea | 1 3 4 thawing 1600:hijlmnooopppponmkjijkmnop, sore []
450:wwwwvvvvvvuuutsrponmlkihg snaps protest, cuts in | 5 4 2 cross 3390:yxvutrqpnmljiiiihhhhhhggg, throws back 1, sore [1 4]
1300:vtrprsurpmopromjlmoljgijl wiggles joke | 7 5 2 cross 1250:jlmoqrttttsssqpnlkijlmnpq, sore [1 4 5]
901:imqtxxyyyxwutqolihgedfhjl copies mockery, cuts in | 11 5 1 furious 3390:yxvutrqpnmljiiiihhhhhhggg, throws back 1, sore [1 4 5 6]
900:hhhhhhhhhiiiijjkllmnprsuv rises question, cuts in | 9 6 2 furious 950:ywusqomoqstvxxxxwwwtroljg, sore [1 4 5 6]
600:lnoqrtuwxxwwvvuutrqomkjhf snaps protest | 11 6 2 furious 450:yyyyxxxxxxwwwvutrqponmkji, throws back 4, sore [1 4 5 6 8]
3435:wurpmkhfcfhknpsuxuspmjheb lingers plea, mends 4 | 10 6 4 furious 1000:wwwwvvvtrpnljlortwywuspnl, sore [1 5 6 8]
1100:kmoqsqomkmoqsqomkmoqsqomk wiggles joke | 12 7 4 furious 950:ywusqomoqstvxxxxwwwtroljg, sore [1 5 6 8 10]
slam
music 1273804888

solo-1100_kmoqsqomkmoqsqomkmoqsqomk-2000~kmoqsttttttsrqponmlkkjjii-2100_vutrqpppooooooonmkjhhhggg-1510_fgijklnopqstuuuuttttttsss-943_wwwxxxxtqmifbbbccccgjnruy-2300~lllkkkjhgffghikjhgeccbbaa-2200~egikmonlkjhgfedcccccdefgh-446~adgjmoruxwutrqonlllllkkkk-2100_vutrqpppooooooonmkjhhhggg-2004_tuvwtojeghjiihgikmmmmnqtw-1300_vtrprsurpmopromjlmoljgijl
The Solo | 1 7 0 glum 2100:trpnmkkkjjklnpqqponlkihfe, sore []
1100:kmoqsqomkmoqsqomkmoqsqomk wiggles joke | 1 10 0 wounded 2400:pnljigijklmkjihgfedcccbbb, sore [1]
2000:kmoqsttttttsrqponmlkkjjii lingers plea, cuts in | 2 9 1 wounded 1100:fhjlnljhfhjlnljhfhjlnljhf, throws back 1, sore [1]
2100:vutrqpppooooooonmkjhhhggg lingers plea, stale, mends 1 | 2 8 2 wounded 2200:egikmonlkjhgfedcccccdefgh, sore []
1510:fgijklnopqstuuuuttttttsss rises question | 2 9 2 wounded 2400:pnljigijklmkjihgfedcccbbb, sore []
943:wwwxxxxtqmifbbbccccgjnruy rises question, stale | 2 10 2 wounded 2300:lllkkkjhgffghikjhgeccbbaa, sore []
2300:lllkkkjhgffghikjhgeccbbaa copies sympathy, cuts in | 3 8 4 wounded 2200:egikmonlkjhgfedcccccdefgh, sore []
2200:egikmonlkjhgfedcccccdefgh copies sympathy, cuts in, stale | 4 6 5 glum 2000:qpnmljijkmnoponmlkjihhgfe, sore []
446:adgjmoruxwutrqonlllllkkkk snaps protest, cuts in | 6 8 4 wounded 2300:lllkkkjhgffghikjhgeccbbaa, sore [8]
2100:vutrqpppooooooonmkjhhhggg lingers plea | 6 7 5 glum 2100:ooonnnlkihhiklmmlkjihgfed, sore [8]
2004:tuvwtojeghjiihgikmmmmnqtw wiggles joke | 6 10 4 wounded 446:adgjmoruxwutrqonlllllkkkk, throws back 8, sore [8 10]
1300:vtrprsurpmopromjlmoljgijl wiggles joke, stale | 6 12 3 wounded 2300:lllkkkjhgffghikjhgeccbbaa, sore [8 10 11]
sulk
music 866446754

solo-900_hhhhhhhhhiiiijjkllmnprsuv-2000_kmoqsttttttsrqponmlkkjjii-2100_vutrqpppooooooonmkjhhhggg-3855_eeeddehknqstttuuvwwxuqlhd-1740_bdegijlmonmlkjihghjklmopq-1460~begjloqtvtsqpnlkijjkkllmm-3713_iiiiihhhhhhhhggggggggffff-1300_vtrprsurpmopromjlmoljgijl-2100_vutrqpppooooooonmkjhhhggg-1327~kkjjjjiiihhhhgggfffeeeedd-1912_wwwwwwutrqoljgdeimqtvwwxy-2861~eeffffgggghhhhiiiijjjjkkk
The Solo | 1 7 0 glum 2100:trpnmkkkjjklnpqqponlkihfe, sore []
900:hhhhhhhhhiiiijjkllmnprsuv rises question | 1 8 0 wounded 2400:pnljigijklmkjihgfedcccbbb, sore []
2000:kmoqsttttttsrqponmlkkjjii lingers plea | 1 7 1 glum 1900:gijlmoponnmlkjihgfefgijkl, sore []
2100:vutrqpppooooooonmkjhhhggg lingers plea, stale | 1 6 1 glum 2100:ooonnnlkihhiklmmlkjihgfed, sore []
3855:eeeddehknqstttuuvwwxuqlhd lingers plea, stale | 1 5 1 glum 900:eeeeeeeeeffffgghiijkmoprs, throws back 1, sore [1]
1740:bdegijlmonmlkjihghjklmopq rises question | 1 6 1 glum 1900:gijlmoponnmlkjihgfefgijkl, sore [1]
1460:begjloqtvtsqpnlkijjkkllmm rises question, cuts in, stale | 2 7 1 glum 900:eeeeeeeeeffffgghiijkmoprs, throws back 1, sore [1]
3713:iiiiihhhhhhhhggggggggffff lingers plea, mends 1 | 2 6 3 glum 2000:qpnmljijkmnoponmlkjihhgfe, sore []
1300:vtrprsurpmopromjlmoljgijl wiggles joke | 2 9 2 wounded 2300:lllkkkjhgffghikjhgeccbbaa, sore [8]
2100:vutrqpppooooooonmkjhhhggg lingers plea | 2 8 3 wounded 2200:egikmonlkjhgfedcccccdefgh, sore [8]
1327:kkjjjjiiihhhhgggfffeeeedd lingers plea, cuts in, stale | 3 7 3 glum 1300:sqomopromjlmoljgijligdfgi, throws back 8, sore [8]
1912:wwwwwwutrqoljgdeimqtvwwxy rises question | 3 8 3 wounded 2300:lllkkkjhgffghikjhgeccbbaa, sore [8]
2861:eeffffgggghhhhiiiijjjjkkk rises question, cuts in, stale | 4 9 3 wounded 2200:egikmonlkjhgfedcccccdefgh, sore [8]
sulk
music 866446754

plunger-3413_efgghjlmoqtvxwvutsrqpppoo-1000_onmlkjiiiihhhiijkklnprsuw-1100_kkkjjjjjjjjjkkkklmmnoprst-1800_tttttttssrrqpnmmlkjiiihhh-1300_vtrprsurpmopromjlmoljgijl-1700_ponmkjijlmnpqqqrrrrqpomlk-1587_klnopqstuuttssrrqrrssttuu-1500~kmnpqstsrqonmnoppqrsstuuv-3413_deffgiklnpsuwvutsrqpooonn
The Plunger | 8 1 0 furious 1300:fiknqsvtrqomkkkkkkkmoqsuw, sore []
3413:efgghjlmoqtvxwvutsrqpppoo lingers plea | 7 1 1 cross 1300:srponlkmnpqsttttsssqonljh, sore []
1000:onmlkjiiiihhhiijkklnprsuw rises question | 4 2 2 cross 1250:jlmoqrttttsssqpnlkijlmnpq, sore []
1100:kkkjjjjjjjjjkkkklmmnoprst rises question, stale | 1 3 2 glum 2100:ooonnnlkihhiklmmlkjihgfed, sore []
1800:tttttttssrrqpnmmlkjiiihhh lingers plea | 1 2 3 thawing 3413:deffgiklnpsuwvutsrqpooonn, throws back 1, sore [1]
1300:vtrprsurpmopromjlmoljgijl wiggles joke | 0 2 6 thawing 1700:ponmkjijlmnpqqqrrrrqpomlk, sore [1]
1700:ponmkjijlmnpqqqrrrrqpomlk copies sympathy | 0 0 8 fond 3413:deffgiklnpsuwvutsrqpooonn, throws back 1, sore [1]
1587:klnopqstuuttssrrqrrssttuu rises question | 0 0 9 fond 1500:kmnpqstsrqonmnoppqrsstuuv, sore [1]
1500:kmnpqstsrqonmnoppqrsstuuv copies sympathy, cuts in | 1 0 11 fond 3413:deffgiklnpsuwvutsrqpooonn, throws back 1, sore [1]
3413:deffgiklnpsuwvutsrqpooonn copies sympathy, stale, mends 1 | 1 0 12 fond 1600:rqpomlkmnpqsttuuuvvusrqon, sore []
duet
music 3131303912

plunger-2902_llmmmnnoprstuspnligjmprux-2976_gkptvvwwvvutsrplhehlprpmk-2100_vutrqpppooooooonmkjhhhggg-1100~kmoqsqomkmoqsqomkmoqsqomk
The Plunger | 8 1 0 furious 1300:fiknqsvtrqomkkkkkkkmoqsuw, sore []
2902:llmmmnnoprstuspnligjmprux copies mockery | 11 1 0 furious 950:ywusqomoqstvxxxxwwwtroljg, sore [1]
2976:gkptvvwwvvutsrplhehlprpmk wails plea | 10 1 1 furious 2902:mmnnnoopqstuvtqomjhknqsvy, throws back 1, sore [1]
2100:vutrqpppooooooonmkjhhhggg lingers plea, stale, mends 1 | 9 1 2 furious 1000:wwwwvvvtrpnljlortwywuspnl, sore []
1100:kmoqsqomkmoqsqomkmoqsqomk wiggles joke, cuts in | 12 2 2 furious 950:ywusqomoqstvxxxxwwwtroljg, sore [4]
slam
music 1273804888

plunger-900_hhhhhhhhhiiiijjkllmnprsuv-2000_kmoqsttttttsrqponmlkkjjii-1250_jlmoqrttttsssqpnlkijlmnpq-900_hhhhhhhhhiiiijjkllmnprsuv-1300_vtrprsurpmopromjlmoljgijl-1000~gikmonlkilnqsqpnlortwusqo-900_hhhhhhhhhiiiijjkllmnprsuv-600_lnoqrtuwxxwwvvuutrqomkjhf-1100_kmoqsqomkmoqsqomkmoqsqomk-3123_jkklmmnnoppqrrsstuuvwwxxy-1300~vtrprsurpmopromjlmoljgijl-400_xwvutssrqponmmmllllkkkkjj
The Plunger | 8 1 0 furious 1300:fiknqsvtrqomkkkkkkkmoqsuw, sore []
900:hhhhhhhhhiiiijjkllmnprsuv rises question | 5 2 1 cross 1300:srponlkmnpqsttttsssqonljh, sore []
2000:kmoqsttttttsrqponmlkkjjii lingers plea | 4 2 2 cross 1250:jlmoqrttttsssqpnlkijlmnpq, sore []
1250:jlmoqrttttsssqpnlkijlmnpq copies mockery | 7 2 1 cross 1400:ttttsssrpomljkmnoqrpnljhf, sore [3]
900:hhhhhhhhhiiiijjkllmnprsuv rises question | 4 3 2 cross 1250:lnoqstvvvvuuusrpnmklnoprs, throws back 3, sore [3]
1300:vtrprsurpmopromjlmoljgijl wiggles joke | 6 4 2 cross 1250:jlmoqrttttsssqpnlkijlmnpq, sore [3 5]
1000:gikmonlkilnqsqpnlortwusqo wiggles joke, cuts in, stale | 9 5 2 furious 1250:oqrtvwyyyyxxxvusqpnoqrsuv, throws back 3, sore [3 5 6]
900:hhhhhhhhhiiiijjkllmnprsuv rises question | 6 6 3 cross 1300:srponlkmnpqsttttsssqonljh, sore [3 5 6]
600:lnoqrtuwxxwwvvuutrqomkjhf snaps protest | 8 6 3 furious 1300:ywusuvxusprsurpmopromjlmo, throws back 5, sore [3 5 6 8]
1100:kmoqsqomkmoqsqomkmoqsqomk wiggles joke | 10 7 3 furious 1000:wwwwvvvtrpnljlortwywuspnl, sore [3 5 6 8 9]
3123:jkklmmnnoppqrrsstuuvwwxxy rises question | 7 8 4 wounded 1250:eghjlmoooonnnlkigfdeghikl, throws back 3, sore [3 5 6 8 9]
1300:vtrprsurpmopromjlmoljgijl wiggles joke, cuts in | 8 11 3 wounded 2300:lllkkkjhgffghikjhgeccbbaa, sore [3 5 6 8 9 11]
400:xwvutssrqponmmmllllkkkkjj snaps protest | 9 12 2 wounded 2200:egikmonlkjhgfedcccccdefgh, sore [3 5 6 8 9 11 12]
sulk
music 866446754

plunger-507_aabbbbccccdddefghijklmnop-1300_srponlkmnpqsttttsssqonljh-1750_lnpsuwywusqomnoppqrrssstt-1100_kmoqsqomkmoqsqomkmoqsqomk-1300_vtrprsurpmopromjlmoljgijl-1100_kkkjjjjjjjjjkkkklmmnoprst-1800_tttttttssrrqpnmmlkjiiihhh-3538_rqpnmlkihjlnqsuwyyxxxwwvv-1100_kkkjjjjjjjjjkkkklmmnoprst-900_hhhhhhhhhiiiijjkllmnprsuv-1100_kmoqsqomkmoqsqomkmoqsqomk-1100~kkkjjjjjjjjjkkkklmmnoprst
The Plunger | 8 1 0 furious 1300:fiknqsvtrqomkkkkkkkmoqsuw, sore []
507:aabbbbccccdddefghijklmnop rises question | 5 2 1 cross 1300:srponlkmnpqsttttsssqonljh, sore []
1300:srponlkmnpqsttttsssqonljh copies mockery | 8 2 0 furious 1150:mortvxvsqooqtvxyyxxxurokh, sore [2]
1750:lnpsuwywusqomnoppqrrssstt rises question | 5 3 1 cross 1400:ttttsssrpomljkmnoqrpnljhf, sore [2]
1100:kmoqsqomkmoqsqomkmoqsqomk wiggles joke | 7 4 1 cross 1300:utrqpnmoprsuvvvvuuusqpnlj, throws back 2, sore [2 4]
1300:vtrprsurpmopromjlmoljgijl wiggles joke, stale | 9 5 1 furious 1150:mortvxvsqooqtvxyyxxxurokh, sore [2 4 5]
1100:kkkjjjjjjjjjkkkklmmnoprst rises question | 6 6 2 cross 1300:utrqpnmoprsuvvvvuuusqpnlj, throws back 2, sore [2 4 5]
1800:tttttttssrrqpnmmlkjiiihhh lingers plea, mends 2 | 5 6 4 glum 2000:qpnmljijkmnoponmlkjihhgfe, sore [4 5]
3538:rqpnmlkihjlnqsuwyyxxxwwvv lingers plea, stale | 5 5 4 cross 1100:moqsusqomoqsusqomoqsusqom, throws back 4, sore [4 5]
1100:kkkjjjjjjjjjkkkklmmnoprst rises question | 2 6 5 glum 2100:ooonnnlkihhiklmmlkjihgfed, sore [4 5]
900:hhhhhhhhhiiiijjkllmnprsuv rises question, stale | 2 7 5 glum 1300:sqomopromjlmoljgijligdfgi, throws back 5, sore [4 5]
1100:kmoqsqomkmoqsqomkmoqsqomk wiggles joke | 2 10 4 wounded 2300:lllkkkjhgffghikjhgeccbbaa, sore [4 5 11]
1100:kkkjjjjjjjjjkkkklmmnoprst rises question, cuts in | 3 11 4 wounded 2200:egikmonlkjhgfedcccccdefgh, sore [4 5 11]
sulk
music 866446754

saxophone-1800_tttttttssrrqpnmmlkjiiihhh-3559~oppqqqppliegjmppqqrrsromj-2100~vutrqpppooooooonmkjhhhggg-1800_tttttttssrrqpnmmlkjiiihhh-1000_onmlkjiiiihhhiijkklnprsuw-2100_vutrqpppooooooonmkjhhhggg-2000_kmoqsttttttsrqponmlkkjjii-2000_kmoqsttttttsrqponmlkkjjii-1100~kkkjjjjjjjjjkkkklmmnoprst-1254_ljigiotxqkdceghijkkllkihf
The Saxophone | 7 7 0 cross 1800:qomkiggghhiloqtuutttrpnlj, sore []
1800:tttttttssrrqpnmmlkjiiihhh lingers plea | 6 7 1 glum 2000:qpnmljijkmnoponmlkjihhgfe, sore []
3559:oppqqqppliegjmppqqrrsromj copies sympathy, cuts in | 7 5 3 cross 1250:jlmoqrttttsssqpnlkijlmnpq, sore []
2100:vutrqpppooooooonmkjhhhggg lingers plea, cuts in | 7 5 4 cross 1400:ttttsssrpomljkmnoqrpnljhf, sore []
1800:tttttttssrrqpnmmlkjiiihhh lingers plea, stale | 6 5 4 cross 1800:vvvvvvvuuttsrpoonmlkkkjjj, throws back 1, sore [1]
1000:onmlkjiiiihhhiijkklnprsuw rises question | 3 6 5 glum 1900:gijlmoponnmlkjihgfefgijkl, sore [1]
2100:vutrqpppooooooonmkjhhhggg lingers plea | 3 5 6 thawing 1800:sssssssrrqqpomllkjihhhggg, throws back 1, sore [1]
2000:kmoqsttttttsrqponmlkkjjii lingers plea, stale, mends 1 | 3 4 8 fond 1500:kmnpqstsrqonmnoppqrsstuuv, sore []
2000:kmoqsttttttsrqponmlkkjjii lingers plea, stale | 3 3 9 fond 1400:utrqonpqrssrpnmmnoqrqonlk, sore []
1100:kkkjjjjjjjjjkkkklmmnoprst rises question, cuts in | 3 3 10 fond 1600:rqpomlkmnpqsttuuuvvusrqon, sore []
1254:ljigiotxqkdceghijkkllkihf wiggles joke | 2 3 12 fond 1500:kmnpqstsrqonmnoppqrsstuuv, sore []
duet
music 1965896905

saxophone-900_hhhhhhhhhiiiijjkllmnprsuv-1300~vtrprsurpmopromjlmoljgijl-2300_lllkkkjhgffghikjhgeccbbaa-2683~ywusqoljhefjoswvrnieddccc-1300_qomkmnpmkhjkmjheghjgebdeg-1000_gikmonlkilnqsqpnlortwusqo-1100_kmoqsqomkmoqsqomkmoqsqomk-1005_klnoponlklmnolifcefhijkkl
The Saxophone | 7 7 0 cross 1800:qomkiggghhiloqtuutttrpnlj, sore []
900:hhhhhhhhhiiiijjkllmnprsuv rises question | 4 8 1 wounded 2400:pnljigijklmkjihgfedcccbbb, sore []
1300:vtrprsurpmopromjlmoljgijl wiggles joke, cuts in | 5 11 0 wounded 2300:lllkkkjhgffghikjhgeccbbaa, sore [2]
2300:lllkkkjhgffghikjhgeccbbaa copies sympathy | 5 9 2 wounded 2200:egikmonlkjhgfedcccccdefgh, sore [2]
2683:ywusqoljhefjoswvrnieddccc lingers plea, cuts in | 6 8 3 wounded 1300:qomkmnpmkhjkmjheghjgebdeg, throws back 2, sore [2]
1300:qomkmnpmkhjkmjheghjgebdeg copies sympathy, mends 2 | 6 6 6 cross 1250:jlmoqrttttsssqpnlkijlmnpq, sore []
1000:gikmonlkilnqsqpnlortwusqo wiggles joke | 8 7 6 furious 1000:wwwwvvvtrpnljlortwywuspnl, sore [6]
1100:kmoqsqomkmoqsqomkmoqsqomk wiggles joke, stale | 10 8 6 furious 950:ywusqomoqstvxxxxwwwtroljg, sore [6 7]
1005:klnoponlklmnolifcefhijkkl wiggles joke, stale | 12 9 6 furious 1150:mortvxvsqooqtvxyyxxxurokh, sore [6 7 8]
slam
music 1273804888

saxophone-450~wwwwvvvvvvuuutsrponmlkihg-1000~onmlkjiiiihhhiijkklnprsuw-3925_ijjkklmmnnoopqqrrsttuuvvw-900_hhhhhhhhhiiiijjkllmnprsuv-777_ggffefjnrvwutrpnljhffgghh
The Saxophone | 7 7 0 cross 1800:qomkiggghhiloqtuutttrpnlj, sore []
450:wwwwvvvvvvuuutsrponmlkihg snaps protest, cuts in | 10 7 0 furious 950:ywusqomoqstvxxxxwwwtroljg, sore [1]
1000:onmlkjiiiihhhiijkklnprsuw rises question, cuts in | 8 8 1 furious 450:yyyyxxxxxxwwwvutrqponmkji, throws back 1, sore [1]
3925:ijjkklmmnnoopqqrrsttuuvvw rises question, stale | 5 9 1 wounded 2200:egikmonlkjhgfedcccccdefgh, sore [1]
900:hhhhhhhhhiiiijjkllmnprsuv rises question, stale | 5 10 1 wounded 450:rrrrqqqqqqppponmkjihgfdcb, throws back 1, sore [1]
777:ggffefjnrvwutrpnljhffgghh snaps protest | 6 12 0 wounded 2300:lllkkkjhgffghikjhgeccbbaa, sore [1 5]
sulk
music 866446754

saxophone-1800_tttttttssrrqpnmmlkjiiihhh-2000~qpnmljijkmnoponmlkjihhgfe-3723_spmifeedcefhiiiiiihhgkorv-541_srrqpponnmllkkkkkkkjjjjjj-1300_vtrprsurpmopromjlmoljgijl-3731_fghhigecaglrwusqomkigikln-970_tttttssssssssrrrrrrrrqqqq-3083~olieglqtplhfedekqwsmgdeef-339~vvvuuuuttttsssttuuvvvwwxx-2200_egikmonlkjhgfedcccccdefgh-1300_xvtrtuwtroqrtqolnoqnlikln-1100~kkkjjjjjjjjjkkkklmmnoprst
The Saxophone | 7 7 0 cross 1800:qomkiggghhiloqtuutttrpnlj, sore []
1800:tttttttssrrqpnmmlkjiiihhh lingers plea | 6 7 1 glum 2000:qpnmljijkmnoponmlkjihhgfe, sore []
2000:qpnmljijkmnoponmlkjihhgfe copies sympathy, cuts in | 7 5 3 cross 1250:jlmoqrttttsssqpnlkijlmnpq, sore []
3723:spmifeedcefhiiiiiihhgkorv rises question | 4 6 4 glum 2100:ooonnnlkihhiklmmlkjihgfed, sore []
541:srrqpponnmllkkkkkkkjjjjjj snaps protest | 5 8 3 wounded 1800:ooooooonnmmlkihhgfedddccc, throws back 1, sore [1 4]
1300:vtrprsurpmopromjlmoljgijl wiggles joke | 5 11 2 wounded 2300:lllkkkjhgffghikjhgeccbbaa, sore [1 4 5]
3731:fghhigecaglrwusqomkigikln wails plea | 5 10 3 wounded 1800:ooooooonnmmlkihhgfedddccc, throws back 1, sore [1 4 5]
970:tttttssssssssrrrrrrrrqqqq lingers plea, stale, mends 1 | 5 9 4 wounded 2400:pnljigijklmkjihgfedcccbbb, sore [4 5]
3083:olieglqtplhfedekqwsmgdeef wails plea, cuts in, stale | 6 8 4 wounded 541:nmmlkkjiihggfffffffeeeeee, throws back 4, sore [4 5]
339:vvvuuuuttttsssttuuvvvwwxx rises question, cuts in | 7 9 4 wounded 2200:egikmonlkjhgfedcccccdefgh, sore [4 5]
2200:egikmonlkjhgfedcccccdefgh copies sympathy | 7 7 6 cross 1300:xvtrtuwtroqrtqolnoqnlikln, throws back 5, sore [4 5]
1300:xvtrtuwtroqrtqolnoqnlikln copies mockery | 10 7 5 furious 1150:mortvxvsqooqtvxyyxxxurokh, sore [4 5 11]
1100:kkkjjjjjjjjjkkkklmmnoprst rises question, cuts in | 8 8 6 furious 1000:wwwwvvvtrpnljlortwywuspnl, sore [4 5 11]
sulk
music 866446754
