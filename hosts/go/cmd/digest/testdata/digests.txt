"Pluto"
  survived  "Cy" [103], size 9000
  undone    "Dee" [106], size 9040 (+40), by 107
  survived  "Eli" [107], size 9000 (-40)
  undone    "Dee" [109], size 9040 (+40), by 110
  survived  "Eli" [110], size 9000 (-40)
  reversal  "Eli" reversed ["Dee"] in 107, back to 103
  reversal  "Dee" reversed ["Eli"] in 109, back to 106
  reversal  "Eli" reversed ["Dee"] in 110, back to 107
  dispute   "Dee" and "Eli" reversed each other 3 times
"Tea"
  survived  "Ann" [101 102], size 5260
  undone    "Vic" [104], size 12 (-5248), by 105
  survived  "Bo" [105], size 5260 (+5248)
  (a revision is missing here)
  survived  "Bo" [111], size 5300
  reversal  "Bo" reversed ["Vic"] in 105, back to 102
