<!doctype html>
<html lang="en">
<head>
  <meta charset="utf-8">
  <meta name="viewport" content="width=device-width, initial-scale=1">
  <title>The Face Between Things</title>
  <meta name="description" content="Push vases, keys and teapots together until the empty space between them becomes somebody's profile.">
  %SCRIPTS%
  %STYLES%
</head>
<body></body>
</html>
