<!doctype html>
<html lang="en">
<head>
  <meta charset="utf-8">
  <meta name="viewport" content="width=device-width, initial-scale=1">
  <title>Storm Board</title>
  <meta name="description" content="Assign snowplows to routes, and see how often each lane gets cleared.">
  %SCRIPTS%
  %STYLES%
</head>
<body></body>
</html>
