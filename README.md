# Has Everyone Been Told

A flood warning call queue for remote river properties, as an HTTP service. SPEC.md is the brief.
