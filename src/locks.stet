// The marks that say that an element's text mustn't be changed.
import ./xml_reader { Element, local_name }

// XLIFF has no attribute for a lock, so editors add one of their own, such as mq:locked.
pub fn has_lock(element: Element) -> Bool {
  element.attributes.any(attribute => {
    local_name(attribute.name) == "locked"
      and attribute.value.lower_ascii() is not "false" | "no" | "0" | ""
  })
}

pub fn is_locked(element: Element) -> Bool {
  element.attribute("translate") == "no"
    or element.attribute("mtype") == "protected"
    or has_lock(element)
}
