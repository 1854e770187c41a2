# Costumes Changed Halfway

Decides which half-made carnival costumes can continue after a design changes, which need rework, and which can only give up their trimmings.
