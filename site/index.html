<!doctype html>
<html lang="en">
<head>
  <meta charset="utf-8">
  <meta name="viewport" content="width=device-width, initial-scale=1">
  <title>Strips Before the Storm</title>
  <meta name="description" content="A logic puzzle: work out how a field was harvested from its load tickets, before the rain arrives.">
  %SCRIPTS%
  %STYLES%
</head>
<body></body>
</html>
