// What earlier releases saved, to start a scene on with `play_on`.

// The release before zones saved this, after Tamar scheduled March 2 from Tbilisi.
pub const before_zones = embed "../../test/before_zones/"

// The class of `enroll` has four rounds, and Ana has sung the first. Beka is "Nino" and U+2800,
// Dato is U+202E and "oniN", and Luka is just U+2800.
pub const before_names = embed "../../test/before_names/"
