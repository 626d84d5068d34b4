<!doctype html>
<html lang="en">
<head>
  <meta charset="utf-8">
  <meta name="viewport" content="width=device-width, initial-scale=1">
  <title>Hands on the Tape</title>
  <meta name="description" content="Play notes onto a circling tape, then slide its heads, thumb its reel and snip it.">
  %SCRIPTS%
  %STYLES%
</head>
<body></body>
</html>
