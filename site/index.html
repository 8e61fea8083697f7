<!doctype html>
<html lang="en">
<head>
  <meta charset="utf-8">
  <meta name="viewport" content="width=device-width, initial-scale=1">
  <title>Match the Beach Sand</title>
  <meta name="description" content="Glimpse a pinch of reef sand, mix one that feels the same, and let the sieves judge.">
  <meta name="theme-color" content="#08212a">
  %SCRIPTS%
  %STYLES%
</head>
<body></body>
</html>
