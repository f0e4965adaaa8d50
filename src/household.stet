// A property whose residents want a personal call.
import json { Json }
import ./forecast { Km }

pub type Name = Text where not it.is_blank() and it.char_count() <= 100
pub type Address = Text where not it.is_blank() and it.char_count() <= 300
pub type Note = Text where it.char_count() <= 1_000
pub type Phone = Text where is_phone_number(it), "must be a phone number"
pub type Phones = List<Phone> where it.size <= 5, "can have up to 5 numbers"

pub type Helpers = List<Text> where it.size <= 10, "can have up to 10 households"

fn is_phone_number(text: Str) -> Bool {
  text.size <= 30
    and text.bytes.count(byte => byte.is_digit()) >= 6
    and text.bytes.all(byte => byte is '0'..='9' | ' ' | '+' | '-' | '(' | ')')
}

expect is_phone_number("(07) 4655 0100") and is_phone_number("+61 491 570 156")
expect not is_phone_number("") and not is_phone_number("ask Bob 0491570156")

// What a resident says about their home. `phones` has no default, so that having no phone is always
// something that they've said.
pub data Details { name: Name, km: Km, address: Address, phones: Phones, notes: Note = "" }
pub Details is Json

// `resident` is the member who signed it up, or none if an officer did so for someone. `helpers`
// are the neighboring households that can take the word to it, and may include removed ones.
pub data Household { river: Text, resident: Text?, details: Details, helpers: Helpers = [] }

pub fn Household.has_phone(self) -> Bool { not @details.phones.is_empty() }
pub fn Household.phones(self) -> List<Text> { @details.phones.map(phone => copy phone) }
