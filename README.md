# salvage

Simulated peers steal branches of a recursive calculation, and salvage finished subresults when the node that was waiting for them crashes.
