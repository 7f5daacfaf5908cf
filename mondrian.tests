data Person { age: Int, office: Text = "York", answer: Text = "yes" }

fn age(person: Person) -> Int { person.age }
fn office(person: Person) -> Text { person.office }

fn age_and_office() -> List<Key<Person>> { [ordered("age", age), categorical("office", office)] }

test "a record fits a description only if it fits on every key" {
  description = Description {
    terms: [
      Term { key: "age", extent: :range(20, 29) },
      Term { key: "office", extent: :one_of(["Leeds", "York"]) },
    ],
  }

  expect fits(Person { age: 29, office: "Leeds" }, age_and_office(), description)
  expect not fits(Person { age: 30, office: "Leeds" }, age_and_office(), description)
  expect not fits(Person { age: 29, office: "Bath" }, age_and_office(), description)
}

test "a key reads its value from every record" {
  staff = [Person { age: 41, office: "Bath" }, Person { age: 23 }]
  expect ordered("age", age).column(staff) == :numbers([41, 23])
  expect categorical("office", office).column(staff) == :categories(["Bath", "York"])
}
