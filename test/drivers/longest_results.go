// Checks what each longest match gives, and which results it evaluates.
package main

import "slices"

var notes []int

func note(number int) int {
	notes = append(notes, number)
	return number
}

func two(number int) (int, int) { return number, 10 * number }

const kwLength, length = 3, 4

GENERATED

func check(holds bool) {
	if !holds {
		panic("wrong answer")
	}
}

func main() {
	var size int
	for text, number := range map[string]int{"<<=x": 3, "<<x": 2, "x": 0} {
		notes = nil
		check(noted(text, &size) == number && slices.Equal(notes, []int{number}))
	}

	for _, lookup := range []func(string, *int) (int, int){pair, called, labeled} {
		size = 9
		first, second := lookup("<<x", &size)
		check(first == 2 && second == 20 && size == 2)
	}

	check(array("<<x", &size) == [2]int{2, 20} && size == 2)
	check(wide("<=", &size) == 90071992547409934 && size == 2)
	check(named("<<=", &size) == 10 && size == 3)
}
