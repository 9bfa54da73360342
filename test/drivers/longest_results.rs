// Checks what each longest match gives, and which results it evaluates.
use std::fmt::Display;
use std::sync::Mutex;

static NOTES: Mutex<Vec<i32>> = Mutex::new(Vec::new());

fn note(number: i32) -> i32 {
    NOTES.lock().unwrap().push(number);
    number
}

fn kw_length() -> i32 {
    7
}

GENERATED

fn main() {
    for (text, number) in [("<<=x", 3), ("<<x", 2), ("x", 0)] {
        assert_eq!(noted(text.as_bytes()).0, number);
        assert_eq!(NOTES.lock().unwrap().split_off(0), [number]);
    }

    assert_eq!(pair(b"<<x"), ((2, 20), 2));
    assert_eq!(wide(b"<="), (90071992547409934, 2));
    assert_eq!(text(b"<"), ("word 1", 1));
    assert_eq!(boxed(b"<<").0.to_string(), "2");
    assert_eq!([tried(b"<<"), tried(b"<<=")], [(Some(0), 2), (None, 3)]);
    assert_eq!(named(b"<<="), (10, 3));
}
