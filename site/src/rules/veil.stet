// Hides how a patch is doing from the ants, who may only know whether it's failing. What's veiled
// is sealed, so no other module can read it or even compare it, and package.stet lists the few that
// may call `lift`.

pub sealed Veiled

pub fn cover<T>(take value: T) -> Veiled<T> { Veiled(value) }

pub fn lift<T: Copy>(veiled: Veiled<T>) -> T { reveal veiled }
