# Stage Lighting Hold Receiver
Receives sACN (ANSI E1.31) lighting data over UDP, and tells a stop-motion camera operator when the
lights match the previous exposure.
