// A restaurant and its dishes, as a host enters them. A form shows the message that follows each
// `where`.

pub type Name = Text
  where not it.is_blank() and it.char_count() <= 60, "Enter a name of up to 60 characters."

pub type Phone = Text where it.char_count() <= 30, "Enter a number of up to 30 characters."

pub data Contact { name: Name, phone: Phone }
pub data Restaurant { contact: Contact }
