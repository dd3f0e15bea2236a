// The attributes that say that text mustn't be changed. Ask `locks_its_text` of an element that
// holds or stands for the sentence, such as a group, a target or an inline tag. Ask
// `has_editor_lock` of one that only stands beside it, such as a note or an <alt-trans>, and of the
// <source>.
import ./xml_reader { Element, local_name }

// XLIFF has no attribute for a lock, so editors add one of their own, such as mq:locked. They put
// it in various places, so it speaks for the sentence wherever it is in the unit.
pub fn has_editor_lock(element: Element) -> Bool {
  element.attributes.any(attribute => {
    local_name(attribute.name) == "locked"
      and attribute.value.lower_ascii() is not "false" | "no" | "0" | ""
  })
}

// XLIFF's own two attributes speak only for the text in their element.
pub fn locks_its_text(element: Element) -> Bool {
  element.attribute("translate") == "no"
    or element.attribute("mtype") == "protected"
    or has_editor_lock(element)
}
