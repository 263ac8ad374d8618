<!doctype html>
<html lang="en">
<head>
  <meta charset="utf-8">
  <meta name="viewport" content="width=device-width, initial-scale=1">
  <meta name="description" content="Conduct a wordless quarrel between two brass roommates, by drawing.">
  <title>Trumpet and Trombone Make Up</title>
  %SCRIPTS%
  %STYLES%
</head>
<body></body>
</html>
