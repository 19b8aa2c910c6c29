<!doctype html>
<html lang="en">
<head>
  <meta charset="utf-8">
  <meta name="viewport" content="width=device-width, initial-scale=1">
  <title>Join the Neuron Fragments</title>
  <meta name="description" content="Proofread a fly’s broken nerve cell tracings, starting with the joins that most change its wiring diagram.">
  <link rel="icon" href="/icon.svg">
  %SCRIPTS%
  %STYLES%
</head>
<body></body>
</html>
