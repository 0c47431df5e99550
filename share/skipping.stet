// A family's word that their child won't come to one session.
pub type Move = skip | undo
