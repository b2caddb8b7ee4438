// The zoo as it was last reported.
import json { Json }
import server/store

// There's one spelling of each name, so "Den" can't be mistaken for a second "den".
pub type Name = Text where is_name(it), "must be 1 to 64 lower-case letters, digits, - or _"

fn is_name(text: Str) -> Bool {
  1 <= text.size <= 64 and text.bytes.all(byte => byte is 'a'..='z' | '0'..='9' | '-' | '_')
}

pub type Kind = den | yard | corridor
pub Kind is Json

pub data Area { kind: Kind }

pub type Zoo { pub readonly areas: store.Table<Text, Area> = store.Table() }
pub Zoo is store.Tables

pub fn Zoo.new() -> Zoo { Zoo {} }

// Adds an area, or changes its kind.
pub fn Zoo.set_area(edit self, name: Name, kind: Kind) { @areas.put(name, Area { kind }) }
