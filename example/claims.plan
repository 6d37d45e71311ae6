# The claims program has these faults for the checker to find:
#   fr  A status is too long for its column, and a hint is too long for its box.
#   it  The payout is rounded to ten centimes.
#   rm  "Excess" falls back to German, and two menu items share a key, so it can't pay.

screen 70x12
env LC_ALL=C.UTF-8

language de
  run python3 claims.py de
  catalog po/de.po
  amounts 1’234.50

language fr
  run python3 claims.py fr
  catalog po/fr.po
  amounts 1 234,50

language it
  run python3 claims.py it
  catalog po/it.po
  amounts 1’234.50

language rm
  run python3 claims.py rm
  catalog po/rm.po
  amounts 1’234.50

task List the open claims
  see Main menu
  choose &List claims
  see Open claims
  table Number

task Settle a claim
  see Main menu
  choose &Settle a claim
  see Claim number:
  type 4711
  press enter
  see Claim %s
  see Payout
  choose &Pay
  see Receipt
