<!doctype html>
<html lang="en">
<head>
  <meta charset="utf-8">
  <meta name="viewport" content="width=device-width, initial-scale=1">
  <title>Portrait Room Setup Sheet</title>
  <meta name="description" content="Choose framing, lens and backdrop for the room you have been given, and get the distances to tape on the floor.">
  %SCRIPTS%
  %STYLES%
</head>
<body></body>
</html>
