# When My Deal Ends

An HTTP service that shows phone and broadband customers how their commitments and discounts change
their bills, and when leaving would cost least.
