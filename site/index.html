<!doctype html>
<html lang="en">
<head>
  <meta charset="utf-8">
  <meta name="viewport" content="width=device-width, initial-scale=1">
  <title>The Fox and His Escort</title>
  <meta name="description" content="A logic puzzle after the old fable. Work out where the foxes and their tigers walked, from the animals who saw them.">
  <link rel="icon" href="icon.svg">
  %SCRIPTS%
  %STYLES%
</head>
<body></body>
</html>
