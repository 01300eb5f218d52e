# These lines end in CR alone.FIRST 1 5TWICE 1 10 # before its repairTWICE 1 20LAST 1 10