// Whether the player has asked her device for less motion.
pub fn is_preferred() -> Bool { Window.matches_media("(prefers-reduced-motion: reduce)") }
