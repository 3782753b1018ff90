# Drought Water Exchange

An HTTP service that clears sealed offers to buy and sell water along a branching river.
