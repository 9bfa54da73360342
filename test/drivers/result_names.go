// Prints what each lookup gives for its listed word.
package main

import "fmt"

DECLARATION

GENERATED

func main() {
	fmt.Println(whole("size"), divided("size"))
}
