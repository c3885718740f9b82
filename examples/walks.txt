# A hiker's log for park.txt, oldest first.
1 of 9 loops (seed 7)
4200	gate -main-drive-> meadow -ridge-> summit -fire-road-> cabin -pines-> gate
2000	gate -main-drive-> meadow -boardwalk-> lake -creek-> gate
4200	gate -creek-> lake -north-shore-> falls -north-shore-> lake -creek-> gate  # out and back
