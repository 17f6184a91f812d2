<!doctype html>
<!-- The page is always light, since dark ink is what "seen" looks like. -->
<html lang="en" class="light">
<head>
  <meta charset="utf-8">
  <meta name="viewport" content="width=device-width, initial-scale=1">
  <title>How Much Pipe We Saw</title>
  %SCRIPTS%
  %STYLES%
</head>
<body></body>
</html>
