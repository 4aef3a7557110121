// Ties each bare "go straight on" to a leg.
