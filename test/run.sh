#!/bin/sh
# Tests the output and exit codes of the built program, $PROGRAM. It runs in an empty folder.
set -eu

# Runs a command, saves what it prints in the files out and err, and checks its exit code.
expect_exit() {
  expected_code=$1
  shift
  code=0
  "$@" > out 2> err || code=$?
  if [ "$code" != "$expected_code" ]; then
    echo "$*: expected exit code $expected_code, but got $code: $(cat err)"
    exit 1
  fi
}

expect_text() {
  grep -qF -- "$2" "$1" || { echo "expected '$2' in $1, but got: $(cat "$1")"; exit 1; }
}

# These are README.md's examples.
cat > sums.txt <<'END'
symmetric g_{ij}
antisymmetric F_{ij}
A^i_j B^j_k + 1/2 B^m_k A^i_m
F_{ab} u^a v^b - F_{ab} v^a u^b + g^{ab} F_{ab}
F_{\mu\nu} u^\mu u^\nu
END
expect_exit 0 "$PROGRAM" sums.txt
diff - out <<'END'
3/2 A^i_j B^j_k
2 F_{ij} u^i v^j
0
END

echo 'antisymmetric F_ij; F_ij v^j' | expect_exit 0 "$PROGRAM" --dimension 3
diff - out <<'END'
F_{ij} v^j
  i=1: F_{12} v^2 + F_{13} v^3
  i=2: -F_{12} v^1 + F_{23} v^3
  i=3: -F_{13} v^1 - F_{23} v^2
END

echo 'A^i_j v^j + w_i' | expect_exit 1 "$PROGRAM"
diff /dev/null out
diff - err <<'END'
stdin:1:13: this term has the free index _i, but the first term has the free index ^i
END

cat > wave.txt <<'END'
symmetric g^{μν}; antisymmetric F_{μν}
define F_{μν} = k_μ A_ν - k_ν A_μ
F_{μν} (u^μ + v^μ) u^ν

define F^{μν} = g^{μα} g^{νβ} F_{αβ}
define L = -1/4 F_{μν} F^{μν}
L
END
expect_exit 0 "$PROGRAM" wave.txt
diff - out <<'END'
A_μ k_ν u^μ v^ν - A_μ k_ν u^ν v^μ
-1/2 A_μ A_ν g^{μν} g^{ρσ} k_ρ k_σ + 1/2 A_μ A_ν g^{μρ} g^{νσ} k_ρ k_σ
END

cat > delta.txt <<'END'
kronecker δ^i_j
δ^i_j v^j - v^i
δ^i_j δ^j_k
δ^2_j v^j + 3 δ^1_1 a + δ^1_2 b

define P^i_j = δ^i_j - n^i n_j
P^i_j v^j
END
expect_exit 0 "$PROGRAM" delta.txt
diff - out <<'END'
0
δ^i_k
3 a + v^2
-n^i n_j v^j + v^i
END

expect_exit 2 "$PROGRAM" missing
expect_text err 'no such file or folder'

expect_exit 0 "$PROGRAM" --help
expect_text out usage

if [ -w /dev/full ]; then
  expect_exit 3 sh -c '"$PROGRAM" sums.txt > /dev/full'
  expect_text err 'output was lost'
fi
