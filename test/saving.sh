#!/bin/sh
# Proves that a user's program doesn't panic whatever data it reads, and that its own record reads
# back with the bounds that it held.
set -eu
. test/support/new_program.sh

cat > src/save.stet <<'END'
import bytes { Bytes }
import json { Json }
import local/bounded { Bounds }

must not panic

pub data Account is Json, Bytes { name: Text, limit: Bounds }

pub fn read_each(text: Str, saved: [u8]) {
  _ = json.decode<Bounds>(saved) catch _ {}
  _ = json.decode<Account>(saved) catch _ {}
  _ = json.decode<List<Bounds>>(saved) catch _ {}
  _ = json.try_decode<Bounds>(text)
  _ = bytes.try_decode<Bounds>(saved)
  _ = bytes.try_decode<Account>(saved)
  _ = bytes.try_decode<List<Bounds>>(saved)
}

pub fn read_back(account: Account) -> (Account, Account?) {
  claim succeeds and result.0 == account and result.1 == account

  (json.decode<Account>(json.encode(account)), bytes.try_decode<Account>(bytes.encode(account)))
}
END

stet prove src/save.stet
