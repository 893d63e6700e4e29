// What a blind round lets the player see.
import ./workshop

// While this holds, nothing on the page may depend on how the cuts on the bench would sag.
pub live is_on = workshop.round.is_blind()

pub live are_days_shut = @is_on
