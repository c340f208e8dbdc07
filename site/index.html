<!doctype html>
<html lang="en">
<head>
  <meta charset="utf-8">
  <meta name="viewport" content="width=device-width, initial-scale=1">
  <title>Words Both Ways Up</title>
  <meta name="description" content="Draw an ambigram: lettering that still reads when it's turned around.">
  %SCRIPTS%
  %STYLES%
</head>
<body></body>
</html>
