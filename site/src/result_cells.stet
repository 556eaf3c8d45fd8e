// How one result is shown, in a table or in the report.
import ../../src/results { Result }

pub view Note(text: Str) {
  if not text.is_blank() { <em class="remarks note">"Note: {text}"</em> }
}

pub view PackageName(row: Result) {
  <Named label={row.label} description={row.description} case_number={row.case_number}/>
}

pub view Named(label: Str, description: Str, case_number: Str) {
  live about = [description, case_number].filter(part => not part.is_empty()).join(" · ")

  <div class="package-name">
    <span class="tag">{label}</span><small class="muted">{@about}</small>
  </div>
}

pub view Explanation(row: Result) {
  <div class="explanation">
    if row.suggestion?.label is some(near) {
      <div class="near-match tag" aria-hidden="true">
        <Marked label={row.label} other={near}/>" ≈ "<Marked label={near} other={row.label}/>
      </div>
    }
    <span>{row.explanation}</span>
    <Note text={row.note}/>
  </div>
}

// Marks the part of a label that's between what it shares with the other at each end.
view Marked(label: Str, other: Str) {
  live parts = split_at_difference(label.chars.list(), other.chars.list())

  <span>{@parts.0}<mark>{@parts.1}</mark>{@parts.2}</span>
}

fn split_at_difference(label: [Char], other: [Char]) -> (Text, Text, Text) {
  shortest = min(label.size, other.size)
  var head = 0, tail = 0
  while head < shortest and label[head] == other[head] { head += 1 }
  while head + tail < shortest and label[label.size - 1 - tail] == other[other.size - 1 - tail] {
    tail += 1
  }

  (
    joined(label[..head]),
    joined(label[head..label.size - tail]),
    joined(label[label.size - tail..]),
  )
}

fn joined(chars: [Char]) -> Text { chars.map(c => "{c}").join("") }
