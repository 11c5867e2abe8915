HAUL LIST
There's nothing to haul.

COSTS
Item   Dug m³  Cost
Total          0.00
No plan is cheaper, apart from rounding.
