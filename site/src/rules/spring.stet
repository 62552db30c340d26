// A warm spring, which swallows any needle that grows into its circle. Unlike a geyser, it never
// sleeps.
import ./circle { Circle }

pub data Spring { circle: Circle }
