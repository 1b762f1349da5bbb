<!doctype html>
<html lang="en">
<head>
  <meta charset="utf-8">
  <meta name="viewport" content="width=device-width, initial-scale=1">
  <title>Rework, Pair or Scrap</title>
  <meta name="description" content="A watch workshop’s interview that decides the fate of an off-size balance staff.">
  %SCRIPTS%
  %STYLES%
</head>
<body></body>
</html>
