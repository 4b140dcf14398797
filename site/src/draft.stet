// What the dialogs' drafts have in common. A draft is what's in a dialog's fields.

// Why a draft can't be saved as it stands, in words for the cook.
pub data Mistake { message: Text }

// What would happen if a draft were saved.
pub type Outcome<T> = unfinished(next_step: Text) | wrong(reason: Text) | ready(T)
