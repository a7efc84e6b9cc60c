<!doctype html>
<html lang="en">
<head>
  <meta charset="utf-8">
  <meta name="viewport" content="width=device-width, initial-scale=1">
  <title>Clear to Wrap</title>
  %SCRIPTS%
  %STYLES%
</head>
<body>
  <p class="alert warning unloaded">This page hasn't loaded, so we can't check right now. If you're in the cast, ask the producer before you leave.</p>
</body>
</html>
