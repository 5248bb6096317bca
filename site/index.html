<!doctype html>
<html lang="en">
<head>
  <meta charset="utf-8">
  <meta name="viewport" content="width=device-width, initial-scale=1">
  <title>Maintenance Window Painter</title>
  <meta name="description" content="Paint the downtime that each database server is allowed, and see how long an urgent patch could be left waiting.">
  %SCRIPTS%
  %STYLES%
</head>
<body></body>
</html>
