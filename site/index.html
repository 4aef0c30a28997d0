<!doctype html>
<html lang="en">
<head>
  <meta charset="utf-8">
  <meta name="viewport" content="width=device-width, initial-scale=1">
  <title>Growing a Price Tree</title>
  <meta name="description" content="Grow a regression tree from house sales one split at a time, prune it back, and trace a listing to its price.">
  %SCRIPTS%
  %STYLES%
</head>
<body></body>
</html>
