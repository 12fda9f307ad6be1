<!doctype html>
<html lang="en">
<head>
  <meta charset="utf-8">
  <meta name="viewport" content="width=device-width, initial-scale=1">
  <meta name="description" content="Thread weaving cards with notes, and weave a belt that is also the score.">
  <link rel="icon" href="/icon.svg">
  <title>Card Woven Chords</title>
  %SCRIPTS%
  %STYLES%
</head>
<body></body>
</html>
