// Prints what each lookup gives for its listed word.
DECLARATION

GENERATED

fn main() {
    println!("{} {}", whole(b"size"), divided(b"size"));
}
