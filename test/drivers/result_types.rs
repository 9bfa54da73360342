// Prints what each lookup gives for a listed word, and then for another.
fn pair_of(first: u8, second: u8) -> (u8, u8) {
    (first, second)
}

GENERATED

fn main() {
    for word in [b"yes", b"yet"] {
        let (first, second) = pair(word);
        println!("{} {:.17} {} {first} {second}", whole(word), fraction(word), text(word));
    }
}
