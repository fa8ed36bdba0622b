<!doctype html>
<html lang="en">
<head>
  <meta charset="utf-8">
  <meta name="viewport" content="width=device-width, initial-scale=1">
  <title>Room in the Photograph</title>
  <meta name="description" content="Strangers keep appearing in the family portrait. Welcome them, and they take over your siblings’ parts in the family stories.">
  <link rel="icon" href="/icon.svg">
  %SCRIPTS%
  %STYLES%
</head>
<body></body>
</html>
