<!doctype html>
<html lang="en">
<head>
  <meta charset="utf-8">
  <meta name="viewport" content="width=device-width, initial-scale=1">
  <title>Two Voices in the Nest</title>
  <meta name="description" content="Grow up as a cuckoo, while the voice you ignore learns to imitate the one you trust.">
  <link rel="icon" href="/egg.svg">
  %SCRIPTS%
  %STYLES%
</head>
<body></body>
</html>
