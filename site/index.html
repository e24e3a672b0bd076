<!doctype html>
<html lang="en">
<head>
  <meta charset="utf-8">
  <meta name="viewport" content="width=device-width, initial-scale=1">
  <title>The Whole Class Smiles</title>
  <meta name="description" content="A class data lesson: every child's lost teeth, combined into one giant grin.">
  <link rel="icon" href="/tooth.svg">
  %SCRIPTS%
  %STYLES%
</head>
<body></body>
</html>
