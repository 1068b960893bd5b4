<!doctype html>
<html lang="en">
<head>
  <meta charset="utf-8">
  <meta name="viewport" content="width=device-width, initial-scale=1">
  <title>Arches Over a Tune</title>
  <meta name="description" content="Type a melody, and hear it beneath arches that join its repeated phrases.">
  %SCRIPTS%
  %STYLES%
</head>
<body></body>
</html>
