<!doctype html>
<html lang="en">
<head>
  <meta charset="utf-8">
  <meta name="viewport" content="width=device-width, initial-scale=1">
  <title>Earshot</title>
  <meta name="description" content="Pairs residents’ noise reports with a mine’s activity log.">
  %SCRIPTS%
  %STYLES%
</head>
<body></body>
</html>
