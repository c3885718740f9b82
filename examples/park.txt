# A small park. Lengths are in meters.
junction gate meadow lake falls summit cabin

trail main-drive   gate   meadow  600
trail creek        gate   lake    900
trail boardwalk    meadow lake    500
trail north-shore  lake   falls   1200
trail south-shore  lake   falls   800
trail switchbacks  falls  summit  1100
trail ridge        summit meadow  1500
trail fire-road    summit cabin   700
trail pines        cabin  gate    1400
trail scramble     meadow falls   400

close scramble  # washed out
pass gate
