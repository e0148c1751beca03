<!doctype html>
<html lang="en">
<head>
  <meta charset="utf-8">
  <meta name="viewport" content="width=device-width, initial-scale=1">
  <title>Rhythms Within Rhythms</title>
  <meta name="description" content="Outline four voices in bars and beats, and see exactly where their syllables fall together.">
  %SCRIPTS%
  %STYLES%
</head>
<body></body>
</html>
