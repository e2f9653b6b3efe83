// All that the page remembers: the bakers who share this browser, and their rivals from links.
import json { Json }
import unicode
import ./baker { Baker, Name }
import ./rival { Rival }

pub data Book {
  bakers: List<Baker> = [Baker { name: "Baker" }],
  current: Int = 0,
  rivals: List<Rival> = [],
} where 0 <= current < bakers.size

pub Book is Json

pub fn read_name(typed: Str) -> Name? { Name.of(unicode.trim(typed)) }

fn Book.find(self, name: Name) -> Int? {
  @bakers.find_where(baker => unicode.lower(baker.name) == unicode.lower(name))
}

// Returns false if another baker here has that name.
pub fn Book.rename(edit self, name: Name) -> Bool {
  if @find(name) is some(index) and index != @current { return false }
  @bakers[@current].name = name
  true
}

// Hands the knife to the baker with this name, who may be new.
pub fn Book.pass_knife(edit self, name: Name) {
  if @find(name) is some(index) {
    @current = index
  } else {
    @bakers.push(Baker { name })
    @current = @bakers.size - 1
  }
}

// Opening a link again, or opening one's own, doesn't add a rival.
pub fn Book.welcome(edit self, rival: Rival) {
  if @bakers.any(baker => baker.loaves(rival.code) == rival.loaves) { return }
  @rivals.retain(known => known.code != rival.code or known.loaves != rival.loaves)
  @rivals.push(rival)
}
