# Carpool

An HTTP service that pairs an employer's staff who need a ride with colleagues who drive their way.
