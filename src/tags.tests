test "order, repeats and empty tags don't matter" {
  expect parse(each("a,b:1", "b:1,a", "b:1,a,b:1,a", ",a,,b:1,")) == "a,b:1"
  expect parse(each("", ",", ",,,")) == ""
}

test "tags are compared whole, and put in byte order" {
  expect parse("env:b,env:a,env,Env:a") == "Env:a,env,env:a,env:b"
  expect parse("a!,a,~,#,@,*") == "#,*,@,a,a!,~"
}

test "a tag has only visible ASCII" {
  expect parse("ok,{each("x y", " ", "x\t", "x\r", "é", "x|y")}") is none
  expect parse(concat(["ok,", [each(0x00, 0x7f, 0xff)]])) is none
}

test "the limit of 400 bytes is on the printed text, commas included" {
  longest = "t".repeat(400)
  expect parse(each(longest, "{longest},{longest}", ",{longest},")) == longest
  expect parse("u,{longest[2..]}") == "{longest[2..]},u"
  expect parse(each("{longest}t", "u,{longest[1..]}")) is none
  expect parse("b,a,".repeat(16_000)) == "a,b"
}
