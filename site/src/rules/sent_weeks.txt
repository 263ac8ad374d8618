week1.4.dishes-900_hhhhhhhhhiiiijjkllmnprsuv-2000_qpnmljijkmnoponmlkjihhgfe-1000_gikmonlkilnqsqpnlortwusqo-1800_tttttttssrrqpnmmlkjiiihhh-900_ggggggggghhhhiijkklmoqrtu-1100_kkkjjjjjjjjjkkkklmmnoprst.solo-2100_trpnmkkkjjklnpqqponlkihfe-2000_qpnmljijkmnoponmlkjihhgfe-1000_gikmonlkilnqsqpnlortwusqo-1600_rqpomlkmnpqsttuuuvvusrqon-2000_kmoqsttttttsrqponmlkkjjii.plunger-1800_tttttttssrrqpnmmlkjiiihhh-1000_onmlkjiiiihhhiijkklnprsuw-2100_vutrqpppooooooonmkjhhhggg-1100_kmoqsqomkmoqsqomkmoqsqomk-2000_kmoqsttttttsrqponmlkkjjii-1000_gikmonlkilnqsqpnlortwusqo.saxophone-900_hhhhhhhhhiiiijjkllmnprsuv-2400_pnljigijklmkjihgfedcccbbb-1900_gijlmoponnmlkjihgfefgijkl-900_hhhhhhhhhiiiijjkllmnprsuv-900_eeeeeeeeeffffgghiijkmoprs-1000_gikmonlkilnqsqpnlortwusqo-900_hhhhhhhhhiiiijjkllmnprsuv-1300_vtrprsurpmopromjlmoljgijl
The Dishes | 4 2 0 cross 1600:hjmoqsssrrqomkihhiiikmort, sore []
900:hhhhhhhhhiiiijjkllmnprsuv rises question | 1 3 1 glum 2000:qpnmljijkmnoponmlkjihhgfe, sore []
2000:qpnmljijkmnoponmlkjihhgfe copies sympathy | 1 1 3 thawing 1700:ponmkjijlmnpqqqrrrrqpomlk, sore []
1000:gikmonlkilnqsqpnlortwusqo wiggles joke | 0 1 6 thawing 1600:hijlmnooopppponmkjijkmnop, sore []
1800:tttttttssrrqpnmmlkjiiihhh lingers plea | 0 0 8 fond 900:ggggggggghhhhiijkklmoqrtu, throws back 1, sore [1]
900:ggggggggghhhhiijkklmoqrtu copies sympathy, mends 1 | 0 0 11 fond 1400:utrqonpqrssrpnmmnoqrqonlk, sore []
1100:kkkjjjjjjjjjkkkklmmnoprst rises question | 0 0 12 fond 1600:rqpomlkmnpqsttuuuvvusrqon, sore []
duet
The Solo | 1 7 2 glum 2100:trpnmkkkjjklnpqqponlkihfe, sore []
2100:trpnmkkkjjklnpqqponlkihfe copies sympathy | 1 5 4 glum 2000:qpnmljijkmnoponmlkjihhgfe, sore []
2000:qpnmljijkmnoponmlkjihhgfe copies sympathy, stale | 1 3 5 thawing 1700:ponmkjijlmnpqqqrrrrqpomlk, sore []
1000:gikmonlkilnqsqpnlortwusqo wiggles joke | 0 3 8 fond 1600:rqpomlkmnpqsttuuuvvusrqon, sore []
1600:rqpomlkmnpqsttuuuvvusrqon copies sympathy | 0 1 10 fond 2100:sqomljjjiijkmopponmkjhged, throws back 1, sore [1]
2000:kmoqsttttttsrqponmlkkjjii lingers plea, mends 1 | 0 0 12 fond 1400:utrqonpqrssrpnmmnoqrqonlk, sore []
duet
The Plunger | 8 1 2 furious 1300:fiknqsvtrqomkkkkkkkmoqsuw, sore []
1800:tttttttssrrqpnmmlkjiiihhh lingers plea | 7 1 3 cross 1300:srponlkmnpqsttttsssqonljh, sore []
1000:onmlkjiiiihhhiijkklnprsuw rises question, worn | 4 2 3 cross 1250:jlmoqrttttsssqpnlkijlmnpq, sore []
2100:vutrqpppooooooonmkjhhhggg lingers plea | 3 2 4 thawing 1600:hijlmnooopppponmkjijkmnop, sore []
1100:kmoqsqomkmoqsqomkmoqsqomk wiggles joke | 2 2 7 thawing 1800:sssssssrrqqpomllkjihhhggg, throws back 1, sore [1]
2000:kmoqsttttttsrqponmlkkjjii lingers plea, mends 1 | 2 1 10 fond 1400:utrqonpqrssrpnmmnoqrqonlk, sore []
1000:gikmonlkilnqsqpnlortwusqo wiggles joke | 1 1 12 fond 1600:rqpomlkmnpqsttuuuvvusrqon, sore []
duet
The Saxophone | 7 7 2 cross 1800:qomkiggghhiloqtuutttrpnlj, sore []
900:hhhhhhhhhiiiijjkllmnprsuv rises question | 4 8 3 wounded 2400:pnljigijklmkjihgfedcccbbb, sore []
2400:pnljigijklmkjihgfedcccbbb copies sympathy, worn | 4 6 3 glum 1900:gijlmoponnmlkjihgfefgijkl, sore []
1900:gijlmoponnmlkjihgfefgijkl copies sympathy, stale, worn | 4 4 3 cross 1400:ttttsssrpomljkmnoqrpnljhf, sore []
900:hhhhhhhhhiiiijjkllmnprsuv rises question | 1 5 4 glum 900:eeeeeeeeeffffgghiijkmoprs, throws back 1, sore [1]
900:eeeeeeeeeffffgghiijkmoprs copies sympathy, worn, mends 1 | 1 3 5 thawing 1700:ponmkjijlmnpqqqrrrrqpomlk, sore []
1000:gikmonlkilnqsqpnlortwusqo wiggles joke | 0 3 8 fond 1600:rqpomlkmnpqsttuuuvvusrqon, sore []
900:hhhhhhhhhiiiijjkllmnprsuv rises question | 0 3 9 fond 1500:kmnpqstsrqonmnoppqrsstuuv, sore []
1300:vtrprsurpmopromjlmoljgijl wiggles joke | 0 3 12 fond 1400:utrqonpqrssrpnmmnoqrqonlk, sore []
duet
renews_the_lease
music 1135114473, music 3483500430, music 448558911, music 1835432834

week1.2.dishes-900_hhhhhhhhhiiiijjkllmnprsuv-2000_qpnmljijkmnoponmlkjihhgfe-1000_gikmonlkilnqsqpnlortwusqo-1100_kmoqsqomkmoqsqomkmoqsqomk-2000_kmoqsttttttsrqponmlkkjjii-1000_gikmonlkilnqsqpnlortwusqo.solo-2100_trpnmkkkjjklnpqqponlkihfe-2000_qpnmljijkmnoponmlkjihhgfe-1000_gikmonlkilnqsqpnlortwusqo-1100_kmoqsqomkmoqsqomkmoqsqomk-2000_kmoqsttttttsrqponmlkkjjii-1000_gikmonlkilnqsqpnlortwusqo-1100_kmoqsqomkmoqsqomkmoqsqomk-1300_vtrprsurpmopromjlmoljgijl-1000_gikmonlkilnqsqpnlortwusqo-1100_kmoqsqomkmoqsqomkmoqsqomk-1300_vtrprsurpmopromjlmoljgijl-1000_gikmonlkilnqsqpnlortwusqo
The Dishes | 4 2 0 cross 1600:hjmoqsssrrqomkihhiiikmort, sore []
900:hhhhhhhhhiiiijjkllmnprsuv rises question | 1 3 1 glum 2000:qpnmljijkmnoponmlkjihhgfe, sore []
2000:qpnmljijkmnoponmlkjihhgfe copies sympathy | 1 1 3 thawing 1700:ponmkjijlmnpqqqrrrrqpomlk, sore []
1000:gikmonlkilnqsqpnlortwusqo wiggles joke | 0 1 6 thawing 1600:hijlmnooopppponmkjijkmnop, sore []
1100:kmoqsqomkmoqsqomkmoqsqomk wiggles joke, stale | 0 1 7 thawing 900:ggggggggghhhhiijkklmoqrtu, throws back 1, sore [1]
2000:kmoqsttttttsrqponmlkkjjii lingers plea, mends 1 | 0 0 10 fond 1400:utrqonpqrssrpnmmnoqrqonlk, sore []
1000:gikmonlkilnqsqpnlortwusqo wiggles joke | 0 0 12 fond 1600:rqpomlkmnpqsttuuuvvusrqon, sore []
duet
The Solo | 1 7 2 glum 2100:trpnmkkkjjklnpqqponlkihfe, sore []
2100:trpnmkkkjjklnpqqponlkihfe copies sympathy | 1 5 4 glum 2000:qpnmljijkmnoponmlkjihhgfe, sore []
2000:qpnmljijkmnoponmlkjihhgfe copies sympathy, stale | 1 3 5 thawing 1700:ponmkjijlmnpqqqrrrrqpomlk, sore []
1000:gikmonlkilnqsqpnlortwusqo wiggles joke, worn | 0 3 5 thawing 1600:hijlmnooopppponmkjijkmnop, sore []
1100:kmoqsqomkmoqsqomkmoqsqomk wiggles joke, stale, worn | 0 3 5 thawing 2100:sqomljjjiijkmopponmkjhged, throws back 1, sore [1]
2000:kmoqsttttttsrqponmlkkjjii lingers plea, mends 1 | 0 2 8 fond 1400:utrqonpqrssrpnmmnoqrqonlk, sore []
1000:gikmonlkilnqsqpnlortwusqo wiggles joke, worn | 0 2 8 fond 1600:rqpomlkmnpqsttuuuvvusrqon, sore []
1100:kmoqsqomkmoqsqomkmoqsqomk wiggles joke, stale, worn | 0 2 8 fond 1500:kmnpqstsrqonmnoppqrsstuuv, sore []
1300:vtrprsurpmopromjlmoljgijl wiggles joke, stale, worn | 0 2 8 fond 1400:utrqonpqrssrpnmmnoqrqonlk, sore []
1000:gikmonlkilnqsqpnlortwusqo wiggles joke, stale, worn | 0 2 8 fond 1600:rqpomlkmnpqsttuuuvvusrqon, sore []
1100:kmoqsqomkmoqsqomkmoqsqomk wiggles joke, stale, worn | 0 2 8 fond 1500:kmnpqstsrqonmnoppqrsstuuv, sore []
1300:vtrprsurpmopromjlmoljgijl wiggles joke, stale, worn | 0 2 8 fond 1400:utrqonpqrssrpnmmnoqrqonlk, sore []
1000:gikmonlkilnqsqpnlortwusqo wiggles joke, stale, worn | 0 2 8 fond 1600:rqpomlkmnpqsttuuuvvusrqon, sore []
sulk
music 3730821419, music 866446754

week1.4.dishes-450_wwwwvvvvvvuuutsrponmlkihg-600_lnoqrtuwxxwwvvuutrqomkjhf-600_lnoqrtuwxxwwvvuutrqomkjhf-450_wwwwvvvvvvuuutsrponmlkihg.solo-2100_trpnmkkkjjklnpqqponlkihfe-2000_qpnmljijkmnoponmlkjihhgfe-2100_vutrqpppooooooonmkjhhhggg-450_wwwwvvvvvvuuutsrponmlkihg-450_wwwwvvvvvvuuutsrponmlkihg-400_xwvutssrqponmmmllllkkkkjj-450_wwwwvvvvvvuuutsrponmlkihg-600_lnoqrtuwxxwwvvuutrqomkjhf.plunger-450_wwwwvvvvvvuuutsrponmlkihg.saxophone-450_wwwwvvvvvvuuutsrponmlkihg-600_lnoqrtuwxxwwvvuutrqomkjhf
The Dishes | 4 2 0 cross 1600:hjmoqsssrrqomkihhiiikmort, sore []
450:wwwwvvvvvvuuutsrponmlkihg snaps protest | 6 2 0 cross 1300:srponlkmnpqsttttsssqonljh, sore [1]
600:lnoqrtuwxxwwvvuutrqomkjhf snaps protest, stale | 8 2 0 furious 450:yyyyxxxxxxwwwvutrqponmkji, throws back 1, sore [1 2]
600:lnoqrtuwxxwwvvuutrqomkjhf snaps protest, stale | 10 2 0 furious 1000:wwwwvvvtrpnljlortwywuspnl, sore [1 2 3]
450:wwwwvvvvvvuuutsrponmlkihg snaps protest, stale | 12 2 0 furious 950:ywusqomoqstvxxxxwwwtroljg, sore [1 2 3 4]
slam
The Solo | 3 7 0 glum 2100:trpnmkkkjjklnpqqponlkihfe, sore [Tuesday's 1 Tuesday's 2]
2100:trpnmkkkjjklnpqqponlkihfe copies sympathy | 3 5 2 glum 2000:qpnmljijkmnoponmlkjihhgfe, sore [Tuesday's 1 Tuesday's 2]
2000:qpnmljijkmnoponmlkjihhgfe copies sympathy, stale | 3 3 3 cross 450:yyyyxxxxxxwwwvutrqponmkji, throws back Tuesday's 1, sore [Tuesday's 1 Tuesday's 2]
2100:vutrqpppooooooonmkjhhhggg lingers plea, mends Tuesday's 1 | 2 3 5 thawing 1600:hijlmnooopppponmkjijkmnop, sore [Tuesday's 2]
450:wwwwvvvvvvuuutsrponmlkihg snaps protest | 5 4 3 cross 600:moprsuvxyyxxwwvvusrpnlkig, throws back Tuesday's 2, sore [Tuesday's 2 4]
450:wwwwvvvvvvuuutsrponmlkihg snaps protest, stale | 7 4 3 cross 1250:jlmoqrttttsssqpnlkijlmnpq, sore [Tuesday's 2 4 5]
400:xwvutssrqponmmmllllkkkkjj snaps protest, stale | 9 4 3 furious 600:moprsuvxyyxxwwvvusrpnlkig, throws back Tuesday's 2, sore [Tuesday's 2 4 5 6]
450:wwwwvvvvvvuuutsrponmlkihg snaps protest, stale | 11 4 3 furious 950:ywusqomoqstvxxxxwwwtroljg, sore [Tuesday's 2 4 5 6 7]
600:lnoqrtuwxxwwvvuutrqomkjhf snaps protest, stale | 12 4 3 furious 1150:mortvxvsqooqtvxyyxxxurokh, sore [Tuesday's 2 4 5 6 7 8]
slam
The Plunger | 10 1 0 furious 1300:fiknqsvtrqomkkkkkkkmoqsuw, sore [Tuesday's 2 Wednesday's 4]
450:wwwwvvvvvvuuutsrponmlkihg snaps protest | 12 1 0 furious 950:ywusqomoqstvxxxxwwwtroljg, sore [Tuesday's 2 Wednesday's 4 1]
slam
The Saxophone | 9 7 0 furious 1800:qomkiggghhiloqtuutttrpnlj, sore [Tuesday's 2 Wednesday's 4]
450:wwwwvvvvvvuuutsrponmlkihg snaps protest | 11 7 0 furious 950:ywusqomoqstvxxxxwwwtroljg, sore [Tuesday's 2 Wednesday's 4 1]
600:lnoqrtuwxxwwvvuutrqomkjhf snaps protest, stale | 12 7 0 furious 1150:mortvxvsqooqtvxyyxxxurokh, sore [Tuesday's 2 Wednesday's 4 1 2]
slam
moves_in_with_the_tuba
music 1273804888, music 1273804888, music 1273804888, music 1273804888

week1.4.dishes-3376_kkkkkkkkkkkkkkkkkkkkkkkkk-100_ggggakaaaaaaaaaaaaaaaaaaa-100_mmmlbaooooooooooooooooooo-2501_ooonnnlkihhiklmmlkjihgfed-100_jjjjjjljloqpqsprspqrsprrr-2500_jjjjjjjjjjjjjjjjjjjjjbjff-100_kkkkkkkkkkkkkkkkkkyyyyyyy-1501_kkkkkkpcmmmmmmmmmmmmmmmmm-900_ggggakaaaaaaaaaaaaaaaaaaa.solo-4000_trpnmkkkjjklnpqqponlkihfe-3627~kklmjigiikmnloqppmkknproo-2501_eeegggggggggggggggggggggg-2499_ttttttttttttttttttttttttm-100_ppppppqsrrompssuxyyxwwvvv-2359_vvvvvvvvvvvvqnnnnnnnnnnnn-3999_oooooooooooooooooooooykkk-100_bbbbbaadadfcccccccccccccc.plunger-2501_wwwwwwwwuvutwwuwvxxxxxxxx-1299_yyyyyyyyyyyyyyyvyxxxxxxxx-634_gijlmoponnmlkjihgfefgijkl-900_qqqqqqqqqqqqqqqqqqqqqyyyy-2499_hhhhhhhhhhhhhhhhhhhaajaad-566~wwwwsoryyyyyyyyyyyyyyyyyy-100_dkfjvpggggggggggggggggggg-924_yyyyyyyyyyyyyyyyyyowkmala-4000_fffffffffffffffffffffffff.saxophone-4000_dddddddafaaaaaaaaaaaaaaaa-3850_qpnmljijkmnoponmlkjihhgfe-2500_uuuuuuuuuuuuuuuuuuuuuuuuu-466_llllllllllllllllllaeaaaaa-3999_aaaaaaaaaaaaaaaaaaaaaaaaa-416_iiiiiiiiiiiiiiiiiiiiiiiik-2501_hhhhhhhhhhhhhhhhhhhjlaaaa-1300_rrrrrrrrrrrrrrrrrrrrrrrrr-4000_kkkkkkkkkkkkkkkkkkkkkkkkk-901_ffffngnnnnnnnnnnnnnnnnnnn-2293_eeebegdehgjjhgfiiiiiiiiii
The Dishes | 4 2 0 cross 1600:hjmoqsssrrqomkihhiiikmort, sore []
3376:kkkkkkkkkkkkkkkkkkkkkkkkk lingers plea | 3 2 1 cross 1300:srponlkmnpqsttttsssqonljh, sore []
100:ggggakaaaaaaaaaaaaaaaaaaa snaps protest | 5 2 1 cross 1250:jlmoqrttttsssqpnlkijlmnpq, sore [2]
100:mmmlbaooooooooooooooooooo rises question | 2 3 2 glum 2100:ooonnnlkihhiklmmlkjihgfed, sore [2]
2501:ooonnnlkihhiklmmlkjihgfed copies sympathy | 2 1 4 thawing 100:ggggakaaaaaaaaaaaaaaaaaaa, throws back 2, sore [2]
100:jjjjjjljloqpqsprspqrsprrr wiggles joke | 1 1 7 thawing 1700:ponmkjijlmnpqqqrrrrqpomlk, sore [2]
2500:jjjjjjjjjjjjjjjjjjjjjbjff copies sympathy | 1 0 9 fond 100:ggggakaaaaaaaaaaaaaaaaaaa, throws back 2, sore [2]
100:kkkkkkkkkkkkkkkkkkyyyyyyy rises question | 0 0 10 fond 1500:kmnpqstsrqonmnoppqrsstuuv, sore [2]
1501:kkkkkkpcmmmmmmmmmmmmmmmmm copies sympathy | 0 0 12 fond 100:ggggakaaaaaaaaaaaaaaaaaaa, throws back 2, sore [2]
900:ggggakaaaaaaaaaaaaaaaaaaa copies sympathy, stale, mends 2 | 0 0 12 fond 1600:rqpomlkmnpqsttuuuvvusrqon, sore []
duet
The Solo | 1 7 2 glum 2100:trpnmkkkjjklnpqqponlkihfe, sore []
4000:trpnmkkkjjklnpqqponlkihfe copies sympathy, worn | 1 5 2 glum 2000:qpnmljijkmnoponmlkjihhgfe, sore []
3627:kklmjigiikmnloqppmkknproo wails plea, cuts in | 2 4 3 glum 1900:gijlmoponnmlkjihgfefgijkl, sore []
2501:eeegggggggggggggggggggggg lingers plea, stale | 2 3 3 glum 2100:ooonnnlkihhiklmmlkjihgfed, sore []
2499:ttttttttttttttttttttttttm lingers plea, stale | 2 2 3 thawing 4000:sqomljjjiijkmopponmkjhged, throws back 1, sore [1]
100:ppppppqsrrompssuxyyxwwvvv wiggles joke | 1 2 6 thawing 1700:ponmkjijlmnpqqqrrrrqpomlk, sore [1]
2359:vvvvvvvvvvvvqnnnnnnnnnnnn lingers plea | 1 1 8 fond 4000:sqomljjjiijkmopponmkjhged, throws back 1, sore [1]
3999:oooooooooooooooooooooykkk lingers plea, stale, mends 1 | 1 0 10 fond 1500:kmnpqstsrqonmnoppqrsstuuv, sore []
100:bbbbbaadadfcccccccccccccc wiggles joke | 0 0 12 fond 1400:utrqonpqrssrpnmmnoqrqonlk, sore []
duet
The Plunger | 8 1 2 furious 1300:fiknqsvtrqomkkkkkkkmoqsuw, sore []
2501:wwwwwwwwuvutwwuwvxxxxxxxx rises question | 5 2 3 cross 1300:srponlkmnpqsttttsssqonljh, sore []
1299:yyyyyyyyyyyyyyyvyxxxxxxxx rises question, stale | 2 3 3 glum 1900:gijlmoponnmlkjihgfefgijkl, sore []
634:gijlmoponnmlkjihgfefgijkl copies sympathy, worn | 2 1 3 thawing 1600:hijlmnooopppponmkjijkmnop, sore []
900:qqqqqqqqqqqqqqqqqqqqqyyyy rises question | 1 1 4 thawing 2501:vvvvvvvvtutsvvtvuwwwwwwww, throws back 1, sore [1]
2499:hhhhhhhhhhhhhhhhhhhaajaad wiggles joke | 0 1 7 thawing 1700:ponmkjijlmnpqqqrrrrqpomlk, sore [1]
566:wwwwsoryyyyyyyyyyyyyyyyyy rises question, cuts in | 0 1 8 fond 2501:vvvvvvvvtutsvvtvuwwwwwwww, throws back 1, sore [1]
100:dkfjvpggggggggggggggggggg wiggles joke | 0 1 11 fond 1500:kmnpqstsrqonmnoppqrsstuuv, sore [1]
924:yyyyyyyyyyyyyyyyyyowkmala wiggles joke, stale | 0 1 12 fond 2501:vvvvvvvvtutsvvtvuwwwwwwww, throws back 1, sore [1]
4000:fffffffffffffffffffffffff lingers plea, worn, mends 1 | 0 0 12 fond 1600:rqpomlkmnpqsttuuuvvusrqon, sore []
duet
The Saxophone | 7 7 2 cross 1800:qomkiggghhiloqtuutttrpnlj, sore []
4000:dddddddafaaaaaaaaaaaaaaaa lingers plea, worn | 6 7 2 glum 2000:qpnmljijkmnoponmlkjihhgfe, sore []
3850:qpnmljijkmnoponmlkjihhgfe copies sympathy | 6 5 4 cross 1250:jlmoqrttttsssqpnlkijlmnpq, sore []
2500:uuuuuuuuuuuuuuuuuuuuuuuuu lingers plea, worn | 5 5 4 cross 1400:ttttsssrpomljkmnoqrpnljhf, sore []
466:llllllllllllllllllaeaaaaa snaps protest | 7 5 4 cross 4000:fffffffchcccccccccccccccc, throws back 1, sore [1 4]
3999:aaaaaaaaaaaaaaaaaaaaaaaaa lingers plea, worn, mends 1 | 6 5 5 cross 1250:jlmoqrttttsssqpnlkijlmnpq, sore [4]
416:iiiiiiiiiiiiiiiiiiiiiiiik snaps protest | 8 5 5 furious 466:qqqqqqqqqqqqqqqqqqfjfffff, throws back 4, sore [4 6]
2501:hhhhhhhhhhhhhhhhhhhjlaaaa lingers plea, worn, mends 4 | 7 5 6 cross 1300:srponlkmnpqsttttsssqonljh, sore [6]
1300:rrrrrrrrrrrrrrrrrrrrrrrrr lingers plea, stale, worn | 6 5 6 cross 416:kkkkkkkkkkkkkkkkkkkkkkkkm, throws back 6, sore [6]
4000:kkkkkkkkkkkkkkkkkkkkkkkkk lingers plea, stale, worn, mends 6 | 5 5 7 thawing 1600:hijlmnooopppponmkjijkmnop, sore []
901:ffffngnnnnnnnnnnnnnnnnnnn copies sympathy | 5 3 9 fond 1500:kmnpqstsrqonmnoppqrsstuuv, sore []
2293:eeebegdehgjjhgfiiiiiiiiii wiggles joke | 4 3 12 fond 1400:utrqonpqrssrpnmmnoqrqonlk, sore []
duet
renews_the_lease
music 4154518482, music 1747407151, music 998360762, music 1687806074
