// What the player has to work out. The only way to read one is `open`, so that app.stet can claim
// where that happens.
pub type Secret<T> { value: T }

pub fn Secret.new<T>(take value: T) -> Secret<T> { Secret { value } }

pub fn Secret.open<T>(self) -> read T { @value }
