# Serenade Until Time Expires

A parking meter sings terza rima to your car. SPEC.md says what it's to become.
