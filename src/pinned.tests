// Holds whole files to the bytes that earlier versions saved. If a digest has to change, take the
// new one from a file that has been looked at.
import codec
import sha256
import server/scenarios { read_file, run_command, write_file }
import ./machine { with_tool }

// Sums up the puzzles' file and the keys' together.
fn expect_digest(arguments: Str, digest: Str) {
  expect run_command("{arguments} --seed 1 --out puzzles --key keys").exit_code == 0
  both = ["puzzles", "keys"].map(name => read_file(name) else panic("it wasn't saved")).join("")
  expect codec.hex(sha256.sha256(both)).first_bytes(16) == digest
}

test "a single puzzle and its key keep every byte" with scenarios {
  set_time_limit(120s)
  (lengths, digest) = each(("2 6", "66784cd114adec47"), ("30", "9ab7888a38ce5184"))
  with_tool(() => expect_digest(lengths, digest))
}

const small_heaps = "rings 1 1 --seed 1\nrings 6 2 --seed 1\nrings 3 3 3 --seed 1\n"

// The last puzzle of each has letters that grow, past Z on any paper or in a key on A5.
const with_long_letters = small_heaps + "rings 30 --seed 9\n"
const with_a_small_key = small_heaps + "rings 5 5 5 --seed 1\n"

test "a book and its keys keep every byte, on each paper" with scenarios {
  set_time_limit(120s)
  (plan, option, digest) = each(
    (small_heaps, "", "9b0f652c2a514f7b"),
    (small_heaps, "--paper letter", "fd3317b6b8baa5fb"),
    (with_long_letters, "", "84820cdbf668c5c2"),
    (with_long_letters, "--paper letter", "d2878ce7e0cb7dcb"),
    (with_a_small_key, "--paper a5", "d2c4dab1717abecd"),
  )

  with_tool(() => {
    write_file("plan.txt", plan)
    expect_digest("--book plan.txt {option}", digest)
  })
}

test "a book whose key has narrowed letters keeps every byte" with scenarios {
  set_time_limit(120s)
  with_tool(() => {
    write_file("plan.txt", "rings 30 --seed 133\n")
    expect_digest("--book plan.txt --paper letter", "74a48764e61d0b81")
    expect (read_file("keys") else "").contains("textLength")
  })
}
