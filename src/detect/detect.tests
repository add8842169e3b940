import codec
import random
import sim

// Each sample has «» around the secrets that should be found in it, and nothing else may be.
// Nor may anything be found once it's masked, when someone quotes it or asks about it.
fn check(samples: [Str]) {
  for sample in samples {
    text = sample.replace("«", "").replace("»", "")
    var marked = "", done = 0
    for Finding { span, .. } in find_secrets(text) {
      marked.add("{text[done..span.start]}«{text[span.start..span.end]}»")
      done = span.end
    }

    expect marked + text[done..] == sample
    for stand_in in ["[hidden-1]", "[hidden-1]?", "[hidden-12].", "[hidden-1][hidden-2]"] {
      expect secrets_in(with_each_secret_as(sample, stand_in)) == []
    }
  }
}

fn secrets_in(text: Str) -> List<Text> {
  find_secrets(text).map(found => copy text[found.span.start..found.span.end])
}

fn with_each_secret_as(sample: Str, stand_in: Str) -> Text {
  sample.split_text("«").map(part => copy (part.cut_text("»").1 else part)).join(stand_in)
}

test "labels in configuration files" {
  check([
    "DB_HOST=localhost\r\nDB_PASSWORD=«hunter2»\r\nDB_PORT=3306",
    "export MYSQL_PWD=«a;b&c#d.»",
    "PGPASSWORD=«swordfish» psql -h db",
    "[client]\npassword = «correct horse battery»  # the old one",
    "db:\n  password: «two words»\n  user: app",
    "Password: «hunter2» (please keep it safe)",
    "> smtp.password=«pässwörd»",
    `define( 'DB_PASSWORD', '«it\'s a secret»' );`,
    `$cfg['db']['password'] = "[REDACTED]";`,
    `'secret' => '«it''s»',`,
    `{"user":"app","apiKey":"«abc def»","clientSecret": "«zebra»"}`,
    `"{\"password\":\"[REDACTED]\"}"`,
    "<user>app</user><password>«a b c»</password>",
    "requirepass «foobared»",
    "SECRET_KEY_BASE=«abc»\nSTRIPE_KEY=«def»\nauth_token: «ghi»\nPASSWORD_2=«$ecret»",
    "password = \"«never closed»\nuser = app",
    "password: “«curly»”",
    `<add key="DbPassword" value="«tigerlily»" />`,
    "- name: DB_PASSWORD\n  value: «koala»\n- name: API_TOKEN\n  valueFrom: vault",
    `PASSWORD: ${DB_PASSWORD:-«fallback»}`,
    "password: |\n  «multiline9»",
  ])
}

test "labels in commands and lists of pairs" {
  check([
    "mysqldump --user=root --password=[REDACTED] shop",
    "cli login --token [REDACTED] --verbose",
    `docker run -e "DB_PASS=[REDACTED]" app`,
    "ALTER ROLE app WITH PASSWORD '[REDACTED]';",
    `"Server=db;User Id=sa;Password=«a b»;Encrypt=true"`,
    "https://example.com/?user=a&access_token=[REDACTED]&page=2",
    "(user=app, password=[REDACTED]).",
  ])
}

test "settings that hold no secret" {
  check([
    "DB_PASSWORD=\nDB_HOST=localhost",
    "password = ''\npassword: null\nuse_password = 1",
    "Access denied for user 'app'@'localhost' (using password: YES)",
    `password: ${DB_PASSWORD}`,
    `PASSWORD="$DB_PASSWORD"`,
    `PASSWORD="${DB_PASSWORD:?required}"`,
    "'password' => env('DB_PASSWORD'),",
    "password = <your password>\npassword: ********",
    "password=[hidden-12]",
    "password_min_length = 100\nPasswordAuthentication yes\npassword_file=secrets.txt",
    "PWD=/home/ann\nproxy_pass http://backend;\nPUBLIC_KEY=abcdef\nmeta_key = 'color'",
    "mysql --password --verbose",
  ])
}

test "a placeholder with more than a remark beside it is still a secret" {
  check(["password = [hidden-1] is wrong!", "password=«[hidden-1]99»", "pw=«[hidden-x]»"])
}

test "passwords in sentences" {
  check([
    "My password is «hunter2», and it fails.",
    "The password is «swordfish».",
    "my password is «Daisy2019!»",
    "the root password was '«open sesame»' until today",
    "The password for the old FTP user is «Tr0ub4dor&3».",
    "I changed the password to «s3cond!» yesterday",
    "The password is now «n3wer».",
    "My new password is: «swordfish»",
    "FTP password - «Xy12345z»",
    "I log in with password «hunter2».",
    "Here's my password: «swordfish» if you need it",
    "Password:\r\n\r\n«hunter2»\r\nThanks",
  ])
}

test "sentences that only talk about passwords" {
  check([
    "My password is wrong. The password was rejected, and the token is missing.",
    "My password is being refused since 2026.",
    "I forgot my password. Is 2FA the cause?",
    "Send the password to ann@example.com or the password to Robert.",
    "The password for this site is stored in a manager",
    "Password: I don't know\nEnter password: please try again",
    "Can you pass it to 3rd line? SyntaxError: Unexpected token: punc",
    "password reset\npassword expired",
    "password:\n  min: 12\nsecret:\nThanks",
  ])
}

test "connection strings" {
  check([
    "DATABASE_URL=postgres://app:[REDACTED]@db.example.com:5432/shop?x=a@b",
    "redis://:«p@ss/w»@cache and ftp://ann@example.com:«zebra»@example.com/",
    `"mysql://app:«p/ss%40»@db","amqp://guest:«guest»@mq"`,
    "Password=[REDACTED];Trusted_Connection=False\nPwd=«zebra»;Persist Security Info=True",
    "mongodb://a:«one»@h1,mongodb://b:«two»@h2",
    "https://x-access-token:[REDACTED]@git.example.com/shop.git",
    "https://example.com:8443/users/@ann ssh://git@example.com:22 http://[::1]:80/",
    `postgres://app:${PASSWORD}@db`,
  ])
}

test "a password may have a separator in it" {
  check([
    "DB_PASSWORD=«k3;Zq=9vX»",
    "password=«k3;Zq=9vX»",
    "host=db password=«k3;Zq=9vX»",
    "mysql://app:«Ot@ter55»@db/shop",
    "mysql://app:«Ot/ter55»@db/shop",
    "mysql://app:«k3;Zq=9vX»@db/shop",
    "mysql://app:«2024;Ot@t?er»@db/shop",
    `Server=db;Password="«k3;Zq=9vX»";Encrypt=true`,
    "Password=«Ot;ter55»;Server=db",
    "host => 'db', password => '«k3,Zq=9vX»'",
  ])
}

test "commands and headers" {
  check([
    "mysql -u root -p«tiger» shop\nmkdir -pv logs",
    "mysqldump \\\n  -p'«a b c»' shop; mysql -p shop",
    "curl -u ann:[REDACTED] https://example.com",
    `curl -H "Authorization: Bearer «abc.def»" example.com`,
    "sshpass -p '«lionking»' ssh -p 2222 ann@example.com",
    "Authorization: Basic «YTpi»",
    "CREATE USER app IDENTIFIED WITH caching_sha2_password BY '[REDACTED]';",
    "find /var/lib/mysql -print",
    "It was identified by Ann. Basic plans have no authorization.",
  ])
}

test "a header with no space after its colon" {
  check([
    `{"Authorization":"Basic «YW5uOk90dGVyNTU=»"}`,
    "curl -H 'Authorization:Basic «YW5uOk90dGVyNTU=»' https://example.com",
    "authorization:bearer «heron4411»",
    `{"Authorization":"Bearer [REDACTED]","Proxy-Authorization":"Basic «zebra»"}`,
    "Authorization failed for plan:Basic users",
  ])
}

test "a variable's directive, an attached login, a lower-case header and CDATA" {
  check([
    "ENV DB_PASSWORD «walrus77»",
    "SetEnv DB_PASSWORD «walrus77»",
    "fastcgi_param DB_PASSWORD «walrus77»;",
    "curl -uann:«otter55» https://example.com/",
    "authorization: bearer «heron4411»",
    "<password><![CDATA[«badger66»]]></password>",
    "ENV DB_HOST localhost",
    "the bearer token expired",
    "<username><![CDATA[shop]]></username>",
  ])
}

test "a password is found exactly, however its command is run or quoted" {
  command = each(
    "mysql -u root -ptiger9",
    "sshpass -p tiger9",
    "sshpass -ptiger9",
    "curl -u ann:tiger9",
    "curl -uann:tiger9",
    "curl -u'ann:tiger9'",
    "curl --user ann:tiger9",
    "curl --user=ann:tiger9",
    "curl mysql.example.com -u ann:tiger9",
    "curl -H 'Authorization: Bearer abcdef' -u ann:tiger9",
    "curl -H 'Authorization: Bearer tiger9'",
    "curl -H 'authorization: bearer tiger9'",
    "ENV DB_PASSWORD tiger9",
    "cli --password tiger9",
    "cli --password=tiger9",
    "psql postgres://app:tiger9@db",
  )
  around =
    each("@", "/usr/bin/@", "N=$(@)", "Run `@` now", `ssh db "@"`, "(@)", "@; ls", "I ran @.")
  expect secrets_in(around.replace("@", command)).has("tiger9")
}

test "a password is found exactly, whatever setting it's inside" {
  value = each(
    "redis://:tiger9@cache",
    `${DB_PASSWORD:-tiger9}`,
    `${HOST};Password=tiger9`,
    "Authorization: Bearer tiger9",
  )
  around = each("@", `URL="@"`, `SECRET="@"`, "password: '@'", "I used @.")
  expect secrets_in(around.replace("@", value)).has("tiger9")
}

table Setting | spelling: Str {
  user        | "User Id=sa"
  address     | "uid=ann@example.com"
  encrypt     | "Encrypt=true"
  spaced      | "Application Name = My Shop"
  unknown     | "Zq=9"
}

type Settings = List<Setting> where it.size <= 3

// It's found where the string stands, and is the only other secret where that's secret as a whole.
fn check_in_context(sample: Str) {
  for around in [
    "@",
    "Hello\r\n  @\r\nThanks",
    "CONNECTION=@",
    "I use @.",
    "I use `@` now",
    "connect('@', 5)",
    `<add value="@" providerName="Sql" />`,
    "<connection>@</connection>",
  ] {
    check([around.replace("@", sample)])
  }

  whole = sample.replace("«", "").replace("»", "")
  for around in [`DB_SECRET="@"`, "secret: '@'", "<secret>@</secret>", `{"secret":"@","a":1}`] {
    expect secrets_in(around.replace("@", whole)) == [whole] + secrets_in(whole)
  }
}

test "a password is found exactly, wherever it is among a connection's settings" (
  before: Settings,
  after: Settings,
  has_server_first: Bool,
) {
  var parts = before.map(setting => copy setting.spelling)
  parts.push("{sim.one_of(["Password=", "pwd=", "PASSWORD = "])}«Otter55»")
  parts.extend(after.map(setting => copy setting.spelling))
  parts.insert(if has_server_first { 0 } else { parts.size }, "Server=db")
  check_in_context(parts.join(sim.one_of([";", "; ", ","])))
}

test "a password is found exactly, whatever follows it in a URL" {
  host = each("localhost", "db:6379", "db.example.com")
  path = each("", "/0")
  options = each("", "?client=me@example.com", "?a=1&client=me@b", ";user=me@example.com")
  password = each("Otter55", "Ot@ter55", "Ot/ter55", "k3;Zq=9vX")
  check_in_context("redis://:[REDACTED]@{host}{path}{options}")
}

test "a password is found exactly among a URL's settings" {
  (start, separator) = each(("jdbc:mysql://db:3306/shop?", "&"), ("jdbc:sqlserver://db:1433;", ";"))
  settings = each("user=ann@corp|password=«Otter55»", "password=«Otter55»|user=ann@corp")
  check_in_context(start + settings.replace("|", separator))
}

test "a password is found exactly, however its label is laid out" {
  label = each("Password:", "**Password:**", "**Password**:", "Here's the password:", `"password":`)
  gap = each(" ", "\t", "\u{a0}", "\n  ")
  value = each("tiger9", `"tiger9"`, "`tiger9`", "'tiger9',")
  expect secrets_in("{label}{gap}{value}") == ["tiger9"]
}

test "a variable's value is found exactly, whichever directive sets it" {
  directive = each("ENV", "env", "SetEnv", "setenv", "fastcgi_param", "uwsgi_param", "scgi_param")
  gap = each(" ", "\t  ")
  value = each("«tiger9»", "«swordfish»", `"«two words»"`, "'«tiger9»'")
  around = each("@", "Hello\r\n  @\r\nThanks", "@;", "> @  # live")
  check([around.replace("@", "{directive}{gap}DB_PASSWORD{gap}{value}")])
}

test "a header's credential is found exactly, in any letter case" {
  name = each("Authorization", "authorization", "AUTHORIZATION", "proxy-authorization")
  scheme = each("Bearer", "bearer", "BEARER", "bEaReR", "Basic", "basic", "BASIC")
  value = each("heron4411", "swordfish")
  layout = each("@: %", "curl -H '@: %' host", `{"@": "%"}`, "'@' => '%',", `set_header @ "%";`)
  check([layout.replace("@", name).replace("%", "{scheme} «{value}»")])
}

test "the space around a header's colon makes no difference" {
  header = each(
    "@:% «swordfish»",
    `"@":"% «swordfish»"`,
    "'@':'% «swordfish»'",
    `@:"% «swordfish»"`,
  )
    .replace(":", each(":", ": ", " :", " : ", ":\t"))
    .replace("@", each("Authorization", "proxy-authorization"))
    .replace("%", each("Basic", "Bearer", "bearer"))
  around = each("@", "curl -H'@' host", `{"url":"http://a","headers":{@}}`, "send(\{@, @\})")
  check([around.replace("@", header)])
}

test "an element's CDATA is found exactly, whatever is in it or around it" {
  value = each("badger66", "a<b>&c", "two words", "x]y]", "é'\"é")
  (outside, inside) = (each("", " ", "\r\n  "), each("", " ", "\n  "))
  cdata = "<![CDATA[{inside}«{value}»{inside}]]>"
  check(["<password>{outside}{cdata}{outside}</password><host><![CDATA[localhost]]></host>"])
}

test "directives, schemes and CDATA beside ordinary text" {
  check([
    "ENV DB_PASSWORD «correct horse battery»\nENV APP_ENV production",
    "ENV DB_PASSWORD «walrus77» is what I have",
    "ENV DB_PASSWORD is «walrus77»",
    "location / \{ fastcgi_param DB_PASSWORD «swordfish»; \}",
    "I have SetEnv DB_PASSWORD «swordfish».",
    "ENV DB_PASSWORD is not set\nENV DB_PASSWORD\nENV DB_PASSWORD $DB_PASSWORD",
    "The ENV DB_PASSWORD variable is missing. I changed the env password yesterday.",
    "Env password seems wrong\nDEVENV DB_PASSWORD rotation",
    "authorization failed, since the bearer token expired",
    "The authorization bearer token expired. Is authorization in basic plans?",
    "sshpass -f file ssh -p2222 host\ncurl --user-agent=a:bcd --url https://example.com",
    "<password><![CDATA[]]></password><secret><![CDATA[$\{SECRET\}]]></secret>",
    "<password><![CDATA[«never closed»\n<user>app</user>",
  ])
}

const key_lines = "b3BlbnNzaC1rZXktdjEAAAAABG5vbmUAAAAEbm9uZQAAAAAAAAABAAAAMwAAAAtz\nQyNTUxOQ=="

test "a private key is one secret, and a public one is none" {
  (begin, end) = ("-----BEGIN RSA PRIVATE KEY-----", "-----END RSA PRIVATE KEY-----")
  check([
    "{begin}\n«{key_lines}»\n{end}\nThanks",
    "{begin}\n«Proc-Type: 4,ENCRYPTED\n\n{key_lines}»\n{end}",
    "{begin}\n«{key_lines}»\nand so on",
    "private_key = \"{begin}\n«{key_lines}»\n{end}\"",
    "It starts with {begin} and then stops",
    "-----BEGIN CERTIFICATE-----\n{key_lines}\n-----END CERTIFICATE-----",
    "ssh-ed25519 AAAAC3NzaC1lZDI1NTE5AAAAIJ7kq2Zx9vB4mT1pW8nR5sY3uD6hF0gL ann@laptop",
  ])
}

test "random-looking text" {
  check([
    "Use «k9Xp2mQ7vL4nR8sT1wZ5» or «wJalrXUtnFEMI/K7MDENG/bPxRfiCY3x9Qz8LmKe==».",
    "id «AKIAIOSFODNN7EXAMPLE», hash «5f4dcc3b5aa765d61d8327deb882cf99»",
    "«[REDACTED]».",
    "https://hooks.example.com/services/T01/«k9Xp2mQ7vL4nR8sT1wZ5aB3c»",
    "Try «x7#Kp!2vQ9$mLz» next.",
    "API_KEY=«k9Xp2mQ7vL4nR8sT1wZ5»",
  ])
}

test "a token as the name in a URL" {
  check([
    "https://«[REDACTED]»@github.com/a/b.git",
    "https://ann@github.com/a/b.git",
    "https://example.com/?a=«x7#Kp!2v@Q9$mLz» https://example.com/a=«x7#Kp!2v@Q9$mLz»",
  ])
}

test "long text that isn't random" {
  check([
    "/var/www/html/wp-content/plugins/woocommerce/includes/class-wc-order.php",
    "getElementsByTagName AbstractSingletonProxyFactoryBean ERR_SSL_VERSION_OR_CIPHER_MISMATCH",
    "backup-2027-01-08T10-00-00.tar.gz mysql80-community-release-el7-3.noarch.rpm",
    "request 550e8400-e29b-41d4-a716-446655440000 order 12345678901234567890123456789012",
    "ECDHE-ECDSA-AES256-GCM-SHA384 x86_64-linux-gnu/libssl3 ========================",
    "Ann.Smith2@Example.com WordPress! Q&A?Thanks $myVariableName /a?q=Caf%C3%A9s%20Menu",
  ])
}

test "nearly every generated key is found whole" {
  var rng = random.new(1), found_count = 0
  for _ in 0..1_000 {
    key = codec.base64(List.filled_by(24, _ => u8(rng.below(256))))
    if find_secrets(key).any(found => found.span.of(key.bytes) == key.bytes) { found_count += 1 }
  }

  expect found_count >= 990
}

type Alphabet = lower | alphanumeric | hex | base64 | with_symbols

fn random_name(edit rng: random.Rng, alphabet: Alphabet) -> Text {
  (lower, digits) = ("abcdefghijklmnopqrstuvwxyz", "0123456789")
  alphanumeric = lower + lower.upper_ascii() + digits
  members = match alphabet {
    :lower => lower + "._-"
    :alphanumeric => alphanumeric
    :hex => digits + "abcdef"
    :base64 => alphanumeric + "+/"
    :with_symbols => alphanumeric + "!#$%&*?@^~"
  }

  var name = ""
  for _ in 0..=rng.below(44) { name.push(members[rng.below(members.size)]) }

  if alphabet is :base64 { name + "=".repeat(rng.below(3)) } else { name }
}

test "the name in a URL is a secret exactly if it's one alone" {
  var rng = random.new(1)
  (alphabet, prefix) = (each(Alphabet.all), each("", "ghp_", "ann.", "[REDACTED]."))
  for _ in 0..50 {
    name = prefix + random_name(edit rng, alphabet)
    if prefix.has('.') and name.has('/') { continue }  // That's a host and a path.
    for host in ["github.com/a/b.git", "Git2", "db:22/", "db?cc=me@example.com"] {
      url = "git+https://{name}@{host}"
      for text in [url, "git clone {url} now", "('{url}',ftp://ann@b)", "https://{name}:@{host}"] {
        expect secrets_in(text) == secrets_in(name)
      }

      expect Set.of(secrets_in("SECRET='{url}'")).has_all(Set.of(secrets_in(name)))
    }
  }
}

// Pieces that the detectors look for, to be put together in any order.
const pieces: List<Text> = [
  "password",
  "--token",
  "=",
  ":",
  "=>",
  ",",
  ";",
  "(",
  "<",
  ">",
  "\"",
  "'",
  "\\",
  "“",
  "”",
  " ",
  "\n",
  "\r\n",
  " #",
  "é",
  "\u{a0}",
  "**",
  "$\{",
  "abc",
  "://",
  "-----BEGIN PRIVATE KEY-----",
  "-----END ",
  "k9Xp2mQ7vL4n",
  "eyJ",
  "/",
  ".",
  "@",
  "mysql -p",
  "curl -u ",
  "curl -u",
  ";Server=",
  "ENV ",
  "authorization: bearer ",
  "<![CDATA[",
  "]]>",
  " is ",
  "7",
]

test "findings are whole characters, in order, and only connections are inside others" (
  choices: List<u8>,
  tail: Text,
) {
  text = choices.map(choice => pieces[choice % pieces.size]).join("") + tail
  var last_start = -1, last_end = 0
  for Finding { span, kind } in find_secrets(text) {
    if kind is :connection and span.end <= last_end {
      expect span.start >= last_start
    } else {
      expect span.start > last_start and span.end > last_end
    }

    expect text.slice(span.start, span.end) is not none
    last_start = span.start
    last_end = max(last_end, span.end)
  }
}
