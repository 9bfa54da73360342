// Prints what each lookup gives for a listed word, and then for another.
package main

import "fmt"

func pair_of(first, second int) [2]int { return [2]int{first, second} }

GENERATED

func main() {
	for _, word := range []string{"yes", "yet"} {
		fmt.Printf("%d %.17f %s ", whole(word), fraction(word), text(word))
		fmt.Println(pair(word)[0], pair(word)[1])
	}
}
