# berger
A Stet package of codes that expose a write that was interrupted partway, in memory where writing only clears bits.
