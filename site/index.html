<!doctype html>
<html lang="en">
<head>
  <meta charset="utf-8">
  <meta name="viewport" content="width=device-width, initial-scale=1">
  <title>Offside From the Touchline</title>
  <meta name="description" content="See how an assistant referee’s position and timing can make an onside player look offside.">
  <link rel="icon" href="/flag.svg">
  %SCRIPTS%
  %STYLES%
</head>
<body></body>
</html>
